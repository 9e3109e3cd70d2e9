// Asks about the events of long cue sheets. Where a test asks thousands of questions, looking at
// every part for each would run out of time.

import timelines { Part, Ratio, Timeline, flexible_gap, gap, leaf, parallel, sequence }

import ./cue_parts { after_gap, staggered_cues }
import ./printing { active_at, in_brief }

const size = 100_000

fn cues() -> List<Part<Int>> { staggered_cues(size, "3") }

fn active(timeline: Timeline<Int>, time: Ratio) -> List<Int> {
  timeline.at(time).map(one => one.event.payload)
}

fn within(timeline: Timeline<Int>, from: Int, to: Int) -> List<Int> {
  timeline.events_in(Ratio(from), Ratio(to)).map(event => event.payload)
}

test "an instant in a long sheet finds the cues that are playing" {
  sheet = parallel(cues()).resolve()
  expect sheet.length() == "100002"
  expect sheet.at("50000").map(one => "{one.event.payload} at {one.local_time}")
    == ["49998 at 2", "49999 at 1", "50000 at 0"]
  for at in 2..size by 10 { expect active(sheet, Ratio(at)) == [at - 2, at - 1, at] }
}

test "a window is as quick when the cues are written last first, beside one that never stops" {
  house = -1
  var parts = cues().reversed()
  parts.insert(size / 2, leaf(house, "100002"))
  sheet = parallel(parts).resolve()
  expect within(sheet, 70_000, 70_001) == [house, 69_998, 69_999, 70_000]
  for at in 3..size by 10 {
    expect within(sheet, at, at + 1) == [house, at - 2, at - 1, at]
  }
}

test "an instant is as quick in a sheet that's reversed and repeated" {
  show = parallel(cues()).reversed().repeated(1000).resolve()
  found = show.at("700015.5")
  expect found.map(one => "{one.event.payload} at {one.local_time} in {one.event.passes[0].index}")
    == ["99999 at 3/2 in 7", "99998 at 5/2 in 7"]
  for at in 2..size by 10 {
    time = Ratio(at / 100 * (size + 2) + size + 1 - at)
    expect active(show, time) == [at, at - 1, at - 2]
  }
}

test "an instant is as quick in a sheet that's shuffled, trimmed and at another speed" {
  parts = cues()
  shuffled = List.filled_by(size, at => parts[at * 38_371 % size])
  show = parallel(shuffled).trimmed("1", "100001").at_speed("7").resolve()
  for at in 4..size by 10 {
    expect active(show, Ratio(at - 1, 7)) == [at - 2, at - 1, at]
  }
}

test "an instant is as quick in a sheet that's written as small groups within groups" {
  var parts = cues()
  while parts.size > 1 { parts = parts.chunks(10).map(chunk => parallel(chunk)) }

  sheet = parts[0].resolve()
  for at in 2..size by 10 { expect active(sheet, Ratio(at)) == [at - 2, at - 1, at] }
}

test "a window doesn't look at the cues that end just as it starts" {
  parts = List.filled_by(size, at => leaf(at, "1")) + [leaf(-1, "2")]
  sheet = parallel(parts).resolve()
  for _ in 0..10_000 { expect within(sheet, 1, 2) == [-1] }
}

type Padding = gaps | flexible_gaps | fit | reversal | repeat | group | silent_parts | cut_gaps

// Plays `at` from `at` until `at + 1`, with silence on both sides until `length`.
fn padded(padding: Padding, at: Int, length: Int) -> Part<Int> {
  (before, cue, after) = (Ratio(at), leaf(at, "1"), Ratio(length - at - 1))
  match padding {
    :gaps => sequence<Int>([gap(before), cue, gap(after)])
    :flexible_gaps => sequence<Int>([flexible_gap(before), cue, flexible_gap(after)])
    :fit => after_gap(at, cue).fitted(Ratio(length))
    :reversal => sequence<Int>([gap(after), cue, gap(before)]).reversed()
    :repeat =>
      sequence<Int>([gap<Int>("1").repeated(at), leaf(at, "1/1000000").repeated(1_000_000)])
    :group => parallel<Int>([gap(Ratio(length)), after_gap(at, cue)])
    :silent_parts =>
      sequence<Int>([cue.repeated(0).fitted(before), cue, gap<Int>("1").fitted(after)])
    :cut_gaps => sequence<Int>([cue, gap(Ratio(length))])
      .repeated(3)
      .trimmed(Ratio(length + 1 - at), Ratio(2 * length + 1 - at))
  }
}

test "a cue isn't looked at in the gaps at its start or its end, however they're written" {
  (padding, count) = (each(Padding.all), 20_000)
  parts = List.filled_by(count, at => padded(padding, at + 1, count + 3))
  sheet = parallel(parts).fitted(Ratio(count + 3)).resolve()
  for at in 1..=count by 2 { expect active(sheet, Ratio(at)) == [at] }
}

test "cues that start together are in the order that they were written, in a group of any size" {
  parts: List<Part<Char>> = [
    after_gap(2, leaf('b', "1")),
    after_gap(2, leaf('m', "0")),
    sequence<Char>([flexible_gap(), leaf('e', "1")]),
    leaf('a', "2"),
    after_gap(2, leaf('c', "2")),
  ]
  group = parallel(parts + List.filled(each(0, 100), gap<Char>("1"))).resolve()
  expect active_at(group, "2") == "b at 0, c at 0"
  expect active_at(group, "3") == "c at 1, e at 0"
  expect in_brief(group.events_in("2", "3")) == "b 2..3, m 2..2, c 2..4"
}

test "a cue in a sheet is found however deep it is, and however often it has been looped and cut" {
  var cue = sequence<Char>([gap("1"), leaf('!', "0"), gap("1")])
  for _ in 0..40 { cue = cue.repeated(3).trimmed("3/2", "9/2").at_speed("3/2") }
  for _ in 0..20_000 {
    cue = sequence<Char>([gap("2"), cue]).trimmed("1", cue.natural_length.add("2"))
  }

  sheet = parallel([cue] + List.filled(100, gap<Char>("1"))).resolve()
  expect in_brief(sheet.events()) == "! 20001..20001"
}
