import timelines { Part, Ratio, gap, leaf, sequence }

import ./printing { active_at, in_brief }

test "a trim cuts the leaves at its edges, which keep their own clocks and passes" {
  timeline = leaf('a', "2").repeated(5).trimmed("3", "13/2").resolve()
  events = timeline.events()
  expect in_brief(events) == "a 0..1, a 1..3, a 3..7/2"
  expect events.map(event => event.passes[0].index) == [1, 2, 3]
  expect active_at(timeline, "0") == "a at 1" and events[2].local_end == "1/2"
  expect timeline.length() == "7/2" and timeline.length_of([0]) == "10"
}

test "cutting a part before its end neither loses a marker nor doubles it" {
  part = sequence<Char>([leaf('x', "0"), gap("1"), leaf('y', "0"), gap("1"), leaf('z', "0")])
  rejoined = sequence([part.trimmed("0", "1"), part.trimmed("1", "2")])
  expect in_brief(rejoined.resolve().events()) == "x 0..0, y 1..1, z 2..2"
  expect in_brief(rejoined.reversed().resolve().events()) == "z 0..0, y 1..1, x 2..2"
}

fn song() -> Part<Char> { sequence([leaf('a', "2"), leaf('z', "0")]) }

fn song_with_pause(cut: Ratio) -> Part<Char> {
  sequence<Char>([song().trimmed("0", cut), gap("5"), song().trimmed(cut, "2")])
}

test "a pause at a part's very end doesn't play its closing marker again" {
  paused = song_with_pause("2")
  expect paused.resolve().length() == "7"
  expect in_brief(paused.resolve().events()) == "a 0..2, z 2..2"
  expect in_brief(paused.reversed().resolve().events()) == "z 5..5, a 5..7"
}

test "an earlier pause delays the closing marker" {
  expect in_brief(song_with_pause("1").resolve().events()) == "a 0..1, a 6..7, z 7..7"
  expect in_brief(song_with_pause("0").resolve().events()) == "a 5..7, z 7..7"
}

test "a trim that starts where it ends keeps nothing, even at its part's end" {
  expect song().repeated(3).trimmed("6", "6").resolve().events().is_empty()

  nothing = song().trimmed("2", "2").repeated(1_000_000_000).resolve()
  expect nothing.length() == "0" and nothing.events().is_empty()
}

test "the only trim of a part that takes no time keeps all its markers" {
  markers = sequence([leaf('x', "0"), leaf('y', "0")])
  expect in_brief(markers.trimmed("0", "0").resolve().events()) == "x 0..0, y 0..0"
}

test "a leaf that's trimmed to nothing doesn't become a marker" {
  part = sequence([leaf('a', "1"), leaf('b', "1")])
  expect in_brief(part.trimmed("1", "2").resolve().events()) == "b 0..1"
  expect part.trimmed("1/2", "1/2").resolve().events().is_empty()
  expect part.trimmed("2", "2").resolve().events().is_empty()
}

test "a trim has to lie within its part" {
  part = leaf('a', "2")
  expect part.trimmed("-1", "1") fails :outside_part(_, _)
  expect part.trimmed("1", "3") fails :outside_part(_, _)
  expect part.trimmed("2", "1") fails :ends_before_start(_, _)
}

test "what a trim leaves out is never expanded" {
  most = Int.max_value()
  blinks = sequence<Char>([leaf('a', "1"), gap("1")]).repeated(most)
  expect in_brief(blinks.trimmed("1000001", "1000003").resolve().events()) == "a 1..2"
  expect blinks.trimmed("1", "2").repeated(most).resolve().events().is_empty()
}

test "a pass that a trim leaves silent doesn't hide the passes after it" {
  blinks = sequence<Char>([leaf('a', "1"), gap("1")]).repeated(3)
  timeline = sequence<Char>([gap("2"), blinks.trimmed("3/2", "6")]).resolve()
  expect in_brief(timeline.events()) == "a 5/2..7/2, a 9/2..11/2"
  expect in_brief(timeline.events_in("0", "5")) == "a 5/2..7/2, a 9/2..11/2"
}

test "progress is a share of the whole leaf, however it's trimmed" {
  fade = leaf('a', "4")
  expect fade.trimmed("0", "2").resolve().at("1")[0].progress() == "1/4"
  expect fade.trimmed("1", "3").resolve().at("1")[0].progress() == "1/2"
  expect fade.trimmed("0", "2").reversed().resolve().at("1/2")[0].progress() == "3/8"
}

test "one cue is listed promptly, however often it has been looped and cut" {
  var part = sequence<Char>([gap("1"), leaf('!', "0"), gap("1")])
  for _ in 0..40 {
    part = part.repeated(3).trimmed("3/2", "9/2").at_speed("3/2")
  }

  expect in_brief(part.resolve().events()) == "! 1..1"
}

test "a trim's silence hides nothing in another trim, or beyond a window's edge" {
  blink = sequence<Char>([leaf('a', "1"), gap("2")]).trimmed("0", "2")
  silence = gap<Char>("3").trimmed("0", "2")
  expect in_brief(sequence([silence, blink]).resolve().events()) == "a 2..3"
  expect in_brief(blink.repeated(3).resolve().events_in("3/2", "6")) == "a 2..3, a 4..5"
}
