// Worked cases in which edits, spare time, breaks, names and cuts all meet.

import timelines { Part, Ratio, Timeline, flexible_gap, gap, leaf, parallel, sequence }

import ./cue_parts { after_gap }
import ./helpers { removed }
import ./printing { active_at, in_full }

fn reel() -> Part<Int> { sequence(List.filled_by(20, at => leaf(at, "1"))) }
fn short_reel() -> Part<Int> { removed(reel(), "5", "15") }

test "paths have their share of spare time in a timeline that's pruned" {
  rest = flexible_gap<Int>("4").named("rest").at_speed("2")
  padded = sequence<Int>([flexible_gap(), short_reel(), rest])
  timeline = parallel([padded, leaf(-1, "12")]).fitted("16").resolve()
  expect timeline.playings().map(in_full) == ["rest 12..16, locally 0..8 of 8"]
  expect active_at(timeline, "7") == "-1 at 7, 15 at 0"
  expect timeline.length_of([0, 0, 0]) == "2" and timeline.length_of([0, 0, 2]) == "4"
  expect timeline.length_of([0, 0, 1, 1, 0]) == "20"
  expect timeline.length_of([0, 0, -1]) is none and timeline.length_of([0, 2]) is none
}

fn reels_with_rests(count: Int) -> Timeline<Int> {
  short_reel().repeated_with_break(count, flexible_gap<Int>().named("rest")).fitted("36").resolve()
}

test "flexible breaks spread out the passes of an edited clip" {
  timeline = reels_with_rests(3)
  expect timeline.events().size == 30
  expect timeline.playings().map(in_full) == [
    "rest 10..13, locally 0..3 of 3, pass 0 of 3",
    "rest 23..26, locally 0..3 of 3, pass 1 of 3",
  ]
  expect active_at(timeline, "31") == "15 at 0" and timeline.at("31")[0].event.passes[0].index == 2
  expect timeline.length_of([0, 1]) == "3"
}

test "a break that never plays gets no spare time beside an edited clip" {
  timeline = reels_with_rests(1)
  expect timeline.events().size == 10 and timeline.playings().is_empty()
  expect timeline.length_of([0, 1]) == "0"
}

test "an edit cuts the clocks of the names inside and outside a speed and a reversal" {
  turned = reel().named("in").at_speed("2").reversed().named("out")
  timeline = removed(turned, "2", "7").resolve()
  expect timeline.playings().map(in_full) == [
    "out 0..2, locally 0..2 of 10",
    "in 0..2, locally 20..16 of 20",
    "out 2..5, locally 7..10 of 10",
    "in 2..5, locally 6..0 of 20",
  ]
  expect active_at(timeline, "2") == "5 at 1"
}

test "an edited clip can be reversed, at a speed that's past 64 bits" {
  timeline = short_reel().reversed().at_speed("18446744073709551616").resolve()
  expect timeline.length() == "5/9223372036854775808"
  expect active_at(timeline, "5/18446744073709551616") == "4 at 1"
  expect timeline.length_of([1, 0]) == "5/4611686018427387904"
}

// The trim keeps the end of the second pass, the break after it and the start of the third pass.
fn cut_sheet() -> Part<Int> {
  cues = List.filled_by(10, at => after_gap(at, leaf(at, Ratio(at + 1)).named("cue")))
  parallel(cues).repeated_with_break(3, gap<Int>("2").named("cue")).trimmed("27", "43")
}

test "skips find the cues at a cut, and the break that shares their name" {
  timeline = cut_sheet().resolve()
  expect timeline.next_playing("cue", "-1").map(in_full)
    == "cue 0..1, locally 3..4 of 4, pass 1 of 3"
  expect timeline.previous_playing("cue", "1").map(in_full)
    == "cue 0..7, locally 0..7 of 7, pass 1 of 3"
  expect timeline.next_playing("cue", "3").map(in_full)
    == "cue 13..15, locally 0..2 of 2, pass 1 of 3"
  expect timeline.next_playing("cue", "13").map(in_full)
    == "cue 15..16, locally 0..1 of 1, pass 2 of 3"
}

test "skips find those cues and that break in reverse" {
  timeline = cut_sheet().reversed().resolve()
  expect timeline.next_playing("cue", "0").map(in_full)
    == "cue 1..3, locally 2..0 of 2, pass 1 of 3"
  expect timeline.next_playing("cue", "1").map(in_full)
    == "cue 3..13, locally 10..0 of 10, pass 1 of 3"
  expect timeline.previous_playing("cue", "16").map(in_full)
    == "cue 15..16, locally 4..3 of 4, pass 1 of 3"
}
