import timelines { Part, Ratio, flexible_gap, leaf, parallel, sequence }

import ./printing { in_brief }

// A leaf that comes as late as it can.
fn late(payload: Char) -> Part<Char> { sequence([flexible_gap(), leaf(payload, "1")]) }

test "gaps share the spare time by their weights" {
  part = sequence<Char>([flexible_gap(), leaf('a', "1"), flexible_gap("2"), leaf('b', "1")])
  timeline = part.fitted("3").resolve()
  expect in_brief(timeline.events()) == "a 1/3..4/3, b 2..3"
  expect timeline.length_of([0, 2]) == "2/3"
  expect in_brief(part.resolve().events()) == "a 0..1, b 1..2"
}

test "a gap fills the time of a parallel group's longest part" {
  expect in_brief(parallel([leaf('a', "5"), late('b')]).resolve().events()) == "a 0..5, b 4..5"
}

test "spare time reaches through repeats, speeds, reversals and groups" {
  expect in_brief(late('a').repeated(2).fitted("6").resolve().events()) == "a 2..3, a 5..6"
  expect in_brief(late('a').at_speed("2").fitted("6").resolve().events()) == "a 11/2..6"
  expect in_brief(late('a').reversed().fitted("6").resolve().events()) == "a 0..1"

  group = parallel([leaf('a', "5"), late('b')])
  expect in_brief(group.fitted("6").resolve().events()) == "a 0..5, b 5..6"
}

test "a part that's fitted or trimmed stretches no further" {
  sealed = each(late('a').fitted("1"), late('a').trimmed("0", "1"))
  expect in_brief(sequence([sealed, late('b')]).fitted("6").resolve().events()) == "a 0..1, b 5..6"
}

test "a part with no flexible gap is followed by silence" {
  expect in_brief(leaf('a', "1").fitted("3").repeated(2).resolve().events()) == "a 0..1, a 3..4"
}

test "nothing is squeezed, and a weight has to be positive" {
  expect late('a').fitted("1/2") fails :too_long(_, _)
  expect flexible_gap<Char>(Ratio(each(0, -1))) fails :weight_not_positive(_)
}
