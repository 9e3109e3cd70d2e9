import timelines { Part, Pass, Ratio, Timeline, flexible_gap, gap, leaf, parallel, sequence }

import ./helpers { plan }
import ./printing { in_brief, in_full }

fn active(timeline: Timeline<Text>, time: Ratio) -> List<Text> {
  timeline.playings_at(time).map(one => "{one.event.payload} at {one.local_time}, {one.progress()}")
}

test "a playing covers its whole part, with its spare time, and isn't among the events" {
  timeline = plan().resolve()
  expect in_brief(timeline.playings())
    == "warm-up 0..60, round 60..110, rest 90..110, round 110..160, rest 140..160, "
      + "round 160..210, rest 190..210"

  round = sequence<Text>([leaf("squat", "30"), flexible_gap()])
  unnamed = sequence<Text>([leaf("jog", "60"), round.repeated(3)]).fitted("210").resolve()
  expect timeline.events() == unnamed.events() and timeline.events().size == 4
  expect timeline.length_of([0, 1, 0, 1]) == "20"
  expect unnamed.playings().is_empty() and unnamed.playings_at("0").is_empty()
}

test "a window has the playings that overlap it, uncut" {
  timeline = plan().resolve()
  expect timeline.playings_in("100", "140") == timeline.playings()[1..4]
  expect timeline.playings_in("100", "100").is_empty()
  expect timeline.playings_in("140", "100") fails :ends_before_start(_, _)
}

test "an instant has the sections that are active, even where no leaf is" {
  timeline = plan().resolve()
  expect timeline.at("145").is_empty()
  expect active(timeline, "145") == ["round at 35, 7/10", "rest at 5, 1/4"]
  expect timeline.playings_at("145").all(one => one.event.passes == [Pass { index: 1, count: 3 }])
  expect active(timeline, "110") == ["round at 0, 0"]
  expect active(timeline, "210").is_empty()
}

test "a trim, a reversal and a speed act on a section as on a leaf" {
  playings = plan().trimmed("100", "150").reversed().at_speed("2").resolve().playings()
  expect playings.map(in_full) == [
    "round 0..20, locally 40..0 of 50, pass 1 of 3",
    "rest 0..5, locally 10..0 of 20, pass 1 of 3",
    "round 20..25, locally 50..40 of 50, pass 0 of 3",
    "rest 20..25, locally 20..10 of 20, pass 0 of 3",
  ]
}

test "a section's clock is that of the part as it was named" {
  twice = leaf('a', "4").named("in").at_speed("2").reversed().named("out")
  padded = sequence<Char>([leaf('c', "1"), flexible_gap()]).named("pad").at_speed("2")
  playings = parallel([twice, leaf('b', "10"), padded]).resolve().playings()
  expect playings.map(in_full) == [
    "out 0..2, locally 0..2 of 2",
    "in 0..2, locally 4..0 of 4",
    "pad 0..10, locally 0..20 of 20",
  ]
}

test "a section that takes no time follows the rules for markers" {
  song = sequence([leaf('a', "2"), flexible_gap<Char>().named("end")])
  expect in_brief(song.resolve().playings()) == "end 2..2"
  expect song.resolve().playings_at(Ratio(each(0..=3))).is_empty()

  paused = sequence<Char>([song.trimmed("0", "2"), gap("5"), song.trimmed("2", "2")])
  expect in_brief(paused.resolve().playings()) == "end 2..2"
  expect song.repeated(0).resolve().playings().is_empty()
}

test "a billion named ticks don't hold up the list of events" {
  ticks = gap<Char>("0").named("tick").repeated(1_000_000_000)
  expect in_brief(sequence([ticks, leaf('a', "1")]).resolve().events()) == "a 0..1"
}

test "events don't wait for named silence, nor playings for unnamed leaves" {
  waits = gap<Char>("1").named("wait").repeated(1_000_000_000)
  cut = sequence([leaf('a', "1").named("finale"), leaf('b', "1")]).trimmed("1", "2")
  timeline =
    sequence([waits, cut.repeated(1_000_000_000), leaf('c', "5").named("finale")]).resolve()
  expect in_brief(timeline.events_in("0", "1000000001")) == "b 1000000000..1000000001"
  expect in_brief(timeline.playings_in("999999999", timeline.length()))
    == "wait 999999999..1000000000, finale 2000000000..2000000005"
}

test "a part can be named any number of times, with any text" {
  var part = leaf('a', "1").named("")
  for at in 1..100_000 { part = part.named("{at % 2}") }

  playings = part.resolve().playings()
  expect playings.size == 100_000 and in_brief(playings.last_items(3)) == "0 0..1, 1 0..1,  0..1"
}
