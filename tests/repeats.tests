import timelines { Pass, Ratio, gap, leaf, sequence }

import ./printing { active_at, in_brief }

test "a repeat plays its part back to back" {
  expect in_brief(leaf('a', "1/3").repeated(3).resolve().events())
    == "a 0..1/3, a 1/3..2/3, a 2/3..1"
  expect leaf('!', "0").repeated(0).resolve().events().is_empty()
  expect leaf('a', "1").repeated(-1) fails :negative_count(-1)
}

test "an active leaf has a pass for each repeat around it, from the outermost inward" {
  round = sequence([leaf('a', "1").repeated(3), leaf('b', "2")])
  timeline = round.repeated(4).resolve()
  expect timeline.at("11")[0].event.passes
    == [Pass { index: 2, count: 4 }, Pass { index: 1, count: 3 }]
  expect timeline.at("13")[0].event.passes == [Pass { index: 2, count: 4 }]
}

test "the last of 2^126 passes is found without expanding the rest" {
  most = Int.max_value()
  timeline = leaf('a', "1/3").repeated(most).repeated(most).resolve()
  near_end = timeline.length().sub("1/4")
  expect active_at(timeline, near_end) == "a at 1/12"
  expect timeline.at(near_end)[0].event.passes.map(pass => pass.index) == [most - 1, most - 1]
  expect timeline.at(timeline.length()).is_empty()
  expect timeline.events_in(near_end.sub("1"), near_end.add("1")).size == 4
}

test "repeats of silence aren't expanded, even for the full list" {
  var silence = gap<Char>(Ratio(each(0, 1)))
  for _ in 0..40 { silence = silence.repeated(1000) }

  timeline = sequence([leaf('a', "1"), silence]).resolve()
  expect in_brief(timeline.events()) == "a 0..1"
  expect timeline.events_in("3/2", timeline.length().add("1")).is_empty()
}

test "a pile of markers isn't expanded by a question that leaves them out" {
  pile = leaf('!', "0").repeated(Int.max_value())
  timeline = sequence([leaf('a', "1"), pile, leaf('b', "1")]).resolve()
  expect active_at(timeline, "1") == "b at 0"
  expect in_brief(timeline.events_in("0", "1")) == "a 0..1"
}

test "a pass that's silent within a window doesn't hide the passes after it" {
  timeline = sequence<Char>([leaf('a', "1"), gap("1")]).repeated(3).resolve()
  expect in_brief(timeline.events_in("3/2", "6")) == "a 2..3, a 4..5"
}

test "a silent repeat isn't expanded, wherever a window or a trim cuts it" {
  silence = gap<Char>("1").repeated(Int.max_value())
  (from, to) = (Ratio(each(0..=3), 2), silence.natural_length.sub(Ratio(each(0..=3), 2)))
  expect silence.resolve().events_in(from, to).is_empty()
  expect silence.trimmed(from, to).resolve().events().is_empty()
}
