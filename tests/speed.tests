import timelines { Ratio, leaf, sequence }

import ./printing { active_at, in_brief }

test "speeds multiply, and a leaf's own clock still covers its whole duration" {
  timeline = sequence([leaf('a', "6").at_speed("3"), leaf('b', "1")]).at_speed("1/2").resolve()
  expect in_brief(timeline.events()) == "a 0..4, b 4..6"
  expect active_at(timeline, "2") == "a at 3"
  expect timeline.length_of([0]) == "4"
}

test "a speed has to be positive" {
  expect leaf('a', "1").at_speed(Ratio(each(0, -1))) fails :speed_not_positive(_)
}

test "beats still meet exactly when their times outgrow 64 bits" {
  beats = List.filled_by(120, beat => leaf(beat, "1").at_speed(Ratio(60 + beat, 60)))
  timeline = sequence(beats).resolve()
  expect timeline.length().denominator().to_int() is none

  var now = Ratio(0)
  for beat, event in timeline.events() {
    expect event.start == now
    expect timeline.at(now).map(active => active.event.payload) == [beat]
    now = event.end
  }

  expect now == timeline.length()
}
