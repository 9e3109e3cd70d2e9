import random

import ./tests/random_trees { Numbers, build, random_tree }
import ./timelines { Part, gap, leaf, parallel, sequence }

// When a part sounds, as the first of a group that's no longer than it is.
fn sounding_of(part: Part<Int>) -> Span? {
  nodes = layout.lay_out(parallel<Int>([part, gap("0")]))
  Sounding(nodes, [layout.root]).of_turn(layout.root, 0)
}

test "a part sounds from its first event to its last, and at an edge only for a marker" {
  blink = sequence<Int>([gap("1"), leaf(0, "2"), gap("3")])
  expect sounding_of(blink) == Span.open("1", "3")
  expect sounding_of(blink.reversed()) == Span.open("3", "5")
  expect sounding_of(blink.repeated(1_000_000_000)) == Span.open("1", "5999999997")
  expect sounding_of(sequence<Int>([gap("1"), leaf(0, "0")])) == Span.closed("1", "1")
}

test "a part with no events never sounds, however often it's repeated" {
  expect sounding_of(gap<Int>(each("0", "1")).repeated(Int.max_value())) is none
  expect sounding_of(leaf(0, "1").repeated(0)) is none
}

test "a trim doesn't sound in the gaps that it cuts into" {
  blinks = sequence<Int>([leaf(0, "1"), gap("9")]).repeated(1_000_000_000)
  expect sounding_of(blinks.trimmed("2", "29")) == Span.open("8", "19")
  expect sounding_of(blinks.trimmed("1", "10")) is none
}

test "a trim is followed to a gap that's far below it, or inside other trims" {
  blinks = sequence<Int>([leaf(0, "1"), gap("9")]).repeated(4)
  var deep = blinks, cut = blinks
  for _ in 0..60 { deep = sequence([deep]) }
  for _ in 0..4 { cut = sequence([cut]).trimmed("0", "40") }

  expect sounding_of(deep.trimmed("2", "29")) == Span.open("8", "19")
  expect sounding_of(cut.trimmed("2", "29")) == Span.open("8", "19")
}

test "a random part sounds just from its first event to its last" (seed: u64) {
  var rng = random.new(seed)
  part = build(random_tree(edit rng, each(Numbers.all)))
  times = part.resolve().events().map(event => Span.of_event(event.start, event.end))
  span = sounding_of(part) else {
    expect times.is_empty()
    return
  }

  expect times.all(time => span.covers(time))
  expect times.any(time => time.first.time == span.first.time)
  expect times.any(time => time.last.time == span.last.time)
}

test "a repeat doesn't sound in silent passes at its ends, or for a break that never plays" {
  (sound, silence, most) = (leaf(0, "1"), gap<Int>("9"), Int.max_value())
  expect sounding_of(silence.repeated_with_break(1_000_000_000, sound))
    == Span.open("9", "9999999990")
  expect sounding_of(sound.repeated_with_break(most, silence).trimmed("2", "29"))
    == Span.open("8", "19")
  expect sounding_of(silence.repeated_with_break(1, sound)) is none
  expect sounding_of(silence.repeated_with_break(most, silence)) is none
}
