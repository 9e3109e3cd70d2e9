// Asks about sections among many parts. Where a test asks thousands of questions, looking at every
// part for each would run out of time.

import timelines { Part, Ratio, Timeline, gap, leaf, parallel, sequence }

import ./cue_parts { after_gap, numbered_cue }
import ./printing { in_brief }

const size = 10_000

fn active(timeline: Timeline<Int>, time: Int) -> List<Text> {
  timeline.playings_at(Ratio(time)).map(one => one.event.payload)
}

fn next(timeline: Timeline<Int>, name: Str, time: Int) -> Ratio? {
  timeline.next_playing(name, Ratio(time))?.start
}

fn previous(timeline: Timeline<Int>, name: Str, time: Int) -> Ratio? {
  timeline.previous_playing(name, Ratio(time))?.start
}

test "a long sheet that's written last first is quick to play and to skip in" {
  set_time_limit(120s)
  cues = List.filled_by(100_000, at => after_gap(at, numbered_cue(at, "3")))
  sheet = parallel(cues.reversed()).resolve()
  expect active(sheet, 50_000) == ["cue", "cue 49998", "cue", "cue 49999", "cue", "cue 50000"]
  expect next(sheet, "cue 70000", 0) == "70000" and next(sheet, "cue", 50_000) == "50001"
  for at in 2..100_000 by 10 {
    expect active(sheet, at).last() == "cue {at}"
    expect next(sheet, "cue", at) == Ratio(at + 1) and previous(sheet, "cue", at) == Ratio(at - 1)
    expect next(sheet, "cue {at}", 0) == Ratio(at) and next(sheet, "cue {at}", at) is none
  }
}

test "questions about sections don't look at the unnamed leaves around them" {
  (first, last) = (leaf(0, "1").named("first"), leaf(0, "1").named("last"))
  var folded = first
  for at in 0..size {
    folded = parallel([sequence([folded, leaf(at, "1")]), leaf(at, "1")])
  }

  flat = sequence([first] + List.filled_by(size, at => leaf(at, "1")))
  timeline = sequence([each(flat, folded), last]).resolve()
  for _ in 0..size {
    expect in_brief(timeline.playings_in("0", "20000")) == "first 0..1, last 10001..10002"
  }
}

type Between = other_names | trimmed_away | never_repeated | cut_from_a_repeat | unplayed_break

// Takes 1, and has no playing of "x".
fn filler(between: Between) -> Part<Int> {
  pair = sequence([leaf(0, "1").named("x"), leaf(0, "1").named("y")])
  match between {
    :other_names => leaf(0, "1").named("y")
    :trimmed_away => pair.trimmed("1", "2")
    :never_repeated => pair.repeated(0).fitted("1")
    :cut_from_a_repeat => pair.repeated(3).trimmed("3", "4")
    :unplayed_break => leaf(0, "1").named("y").repeated_with_break(1, pair)
  }
}

test "a skip doesn't look at what's in between, even if there's no answer" {
  set_time_limit(120s)
  (part, x) = (filler(each(Between.all)), leaf(0, "1").named("x"))
  in_turn = sequence(List.filled(size, part))
  together = parallel(List.filled_by(size, at => after_gap(at, part)))
  timeline = sequence([in_turn, x, together]).resolve()
  for at in 0..size by 2 {
    expect next(timeline, "x", at) == Ratio(size) and previous(timeline, "x", at) is none
    expect previous(timeline, "x", 2 * size - at) == Ratio(size)
    expect next(timeline, "x", 2 * size - at) is none
  }
}

test "a skip doesn't look at cues in the gaps that a trim leaves of their repeats" {
  blinks = sequence<Int>([leaf(0, "1").named("x"), gap(Ratio(size))]).repeated(3)
  cues = List.filled_by(size, at => blinks.trimmed(Ratio(size - at), Ratio(2 * size + 2)))
  sheet = parallel(cues).resolve()
  for at in 2..size by 2 {
    expect next(sheet, "x", at) == Ratio(at + 1) and previous(sheet, "x", at) == Ratio(at - 1)
  }
}

test "a skip doesn't look at all the namesakes that start together, even at a cut" {
  group = parallel(List.filled_by(size, at => leaf(at, Ratio(at + 1)).named("x")))
  cut = each(0, size / 2)
  part = group.repeated(2).trimmed(Ratio(cut), Ratio(size))
  timeline = sequence<Int>([gap("1"), part, gap("1")]).resolve()
  for _ in 0..size / 2 {
    expect timeline.next_playing("x", "0")?.duration == Ratio(cut + 1)
    expect timeline.previous_playing("x", timeline.length())?.duration == Ratio(size)
  }
}

test "a skip doesn't go down through the groups and trims around a name" {
  var part = leaf(0, "1").named("0")
  for at in 1..size {
    part = sequence<Int>([gap("2"), part]).trimmed("1", Ratio(at + 2)).named("{at}")
  }

  timeline = part.resolve()
  for at in 0..size { expect next(timeline, "{at}", -1) == Ratio(size - 1 - at) }
}

test "a skip is prompt under any number of repeats, each with a name of its own" {
  var part = leaf(0, "1").named("x")
  for at in 0..size { part = part.repeated(1).named("{at}") }

  timeline = sequence([part, part]).resolve()
  expect timeline.next_playing("x", "0").map(one => (one.start, one.passes.size)) == ("1", size)
}

test "a skip doesn't look at repeats for a break after their last pass" {
  between = sequence<Int>([leaf(0, "1").named("x"), gap(Ratio(size)), leaf(0, "1").named("x")])
  part = leaf(0, "1").named("x").repeated_with_break(2, between).repeated_with_break(2, between)
  sheet = parallel(List.filled_by(size, at => after_gap(at, part))).resolve()
  last = sheet.length().sub("1")
  for _ in 0..size / 2 {
    expect sheet.next_playing("x", last) is none
    expect sheet.previous_playing("x", sheet.length().mul("2"))?.start == last
  }
}
