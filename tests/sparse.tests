// Draws deep trees with billions of passes and at most one event. The model couldn't unroll them,
// so each tree keeps track of where its event has gone. A search that wanders runs out of time.

import random { Rng }
import timelines { Part, Ratio, gap, leaf, parallel, sequence }

import ./printing { in_brief }

// The event, if there is one, has silence on both sides.
data Sparse { part: Part<Char>, event: Interval? }
data Interval { start: Ratio, end: Ratio }

fn random_sparse(edit rng: Rng, levels: Int, is_named: Bool = false) -> Sparse {
  duration = Ratio(rng.below(2))
  only = if is_named { leaf('a', duration).named("a") } else { leaf('a', duration) }
  cue = sequence<Char>([gap("1"), only, gap("1")])
  var sparse = match rng.below(6) {
    0 => Sparse { part: gap("1"), event: none }
    1 => Sparse { part: cue.trimmed("0", "1"), event: none }
    2 => Sparse { part: cue.repeated(0).fitted("1"), event: none }
    else => Sparse { part: cue, event: Interval { start: "1", end: duration.add("1") } }
  }

  for _ in 0..levels { sparse = sparse.looped_and_cut(edit rng).wrapped(edit rng) }

  sparse
}

// Plays `part` `count` times. Returns that, when it first starts, and how long until it starts
// again.
fn random_repeat(edit rng: Rng, part: Part<Char>, count: Int) -> (Part<Char>, Ratio, Ratio) {
  (length, pause) = (part.natural_length, Ratio(rng.below(2)))
  match rng.below(4) {
    0 => (part.repeated_with_break(count, gap(pause)), Ratio(0), length.add(pause))
    1 => (gap<Char>(pause).repeated_with_break(count + 1, part), pause, length.add(pause))
    else => (part.repeated(count), Ratio(0), length)
  }
}

// Repeats this, and cuts the repeat in the middle of two passes or breaks, with one event at most
// between them.
fn Sparse.looped_and_cut(self, edit rng: Rng) -> Sparse {
  (length, count) = (@part.natural_length, [3, 4, 1_000_000_000][rng.below(3)])
  (looped, first, period) = random_repeat(edit rng, @part, count)
  event = @event else {
    (from, to) = (between(edit rng, "0", length), between(edit rng, "0", length))
    return Sparse { part: looped.trimmed(from, looped.natural_length.sub(to)), event: none }
  }

  earlier_pass = first.add(period.mul(Ratio(rng.below(count - 2))))
  (from, to) = (between(edit rng, event.end, length), between(edit rng, "0", event.start))
  Sparse {
    part: looped.trimmed(earlier_pass.add(from), earlier_pass.add(period.mul("2")).add(to)),
    event: event.delayed(period.sub(from)),
  }
}

fn Sparse.wrapped(self, edit rng: Rng) -> Sparse {
  length = @part.natural_length
  match rng.below(5) {
    0 => Sparse { part: @part.reversed(), event: @event.map(event => event.mirrored(length)) }
    1 => Sparse { part: @part.at_speed("2"), event: @event.map(event => event.halved()) }
    2 => Sparse {
      part: sequence<Char>([gap("1"), @part]),
      event: @event.map(event => event.delayed("1")),
    }
    3 => Sparse { ..self, part: parallel<Char>([gap(length.add("1")), @part]) }
    else => self
  }
}

fn Interval.delayed(self, delay: Ratio) -> Interval {
  Interval { start: @start.add(delay), end: @end.add(delay) }
}

fn Interval.mirrored(self, length: Ratio) -> Interval {
  Interval { start: length.sub(@end), end: length.sub(@start) }
}

fn Interval.halved(self) -> Interval { Interval { start: @start.div("2"), end: @end.div("2") } }

// Picks a time that's after `low` and before `high`.
fn between(edit rng: Rng, low: Ratio, high: Ratio) -> Ratio {
  low.add(high.sub(low).mul(Ratio(1 + rng.below(3), 4)))
}

fn expected_brief(event: Interval?) -> Text { event.map(one => "a {one.start}..{one.end}") else "" }

test "a deep tree of loops and cuts lists its one event promptly, or none" (seed: u64) {
  var rng = random.new(seed)
  Sparse { part, event } = random_sparse(edit rng, levels: 24)
  timeline = part.resolve()
  expect in_brief(timeline.events()) == expected_brief(event)

  // Each of these windows cuts the tree once more.
  silence = event else Interval { start: timeline.length(), end: "0" }
  (early, late) =
    (between(edit rng, "0", silence.start), between(edit rng, silence.end, timeline.length()))
  expect timeline.events_in("0", early).is_empty()
  expect timeline.events_in(late, timeline.length()).is_empty()
  expect in_brief(timeline.events_in(early.min(late), early.max(late))) == expected_brief(event)
}

test "a deep tree of loops and cuts finds its one playing promptly, or none" (seed: u64) {
  var rng = random.new(seed)
  Sparse { part, event } = random_sparse(edit rng, levels: 24, is_named: true)
  timeline = part.resolve()
  playings = timeline.playings()
  expect in_brief(playings) == expected_brief(event)
  expect timeline.next_playing("a", "0") == playings.first()
  expect timeline.previous_playing("a", timeline.length()) == playings.first()
  if event is some(only) {
    expect timeline.next_playing("a", only.start) is none
    expect timeline.previous_playing("a", only.start) is none
  }
}
