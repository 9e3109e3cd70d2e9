// Checks which playing a skip finds. skip_steps.tests counts its steps, and test/skip_timing.stet
// times it.

import random { Rng }
import timelines { Part, Playing, Ratio, Timeline, gap, leaf, parallel, sequence }

import ./helpers { exercise, plan }

fn start_of(playing: Playing?) -> Ratio? { playing?.start }

test "a skip finds the nearest start that's strictly after a time, or strictly before it" {
  timeline = plan().resolve()
  expect timeline.next_playing("round", "109") == timeline.playings()[3]
  expect start_of(timeline.next_playing("round", "109")) == "110"
  expect start_of(timeline.next_playing("round", "110")) == "160"
  expect timeline.next_playing("round", "160") is none
  expect start_of(timeline.previous_playing("round", "110")) == "60"
  expect start_of(timeline.previous_playing("round", "1000")) == "160"
  expect start_of(timeline.next_playing("warm-up", "-1")) == "0"
}

test "a skip to a name that no section has finds nothing" {
  time = Ratio(each(-1, 0, 100, 1000))
  expect plan().resolve().next_playing("Round", time) is none
  expect leaf('a', "1").resolve().previous_playing("", time) is none
}

test "a skip goes by starts after trims" {
  timeline = plan().trimmed("100", "150").reversed().at_speed("2").resolve()
  expect timeline.next_playing("rest", "-1") == timeline.playings()[1]
  expect start_of(timeline.next_playing("rest", "-1")) == "0"
}

test "a skip finds the first or the last of a billion ticks that take no time" {
  ticks = gap<Char>("0").named("tick").repeated(1_000_000_000)
  timeline = sequence([ticks, leaf('a', "1")]).resolve()
  expect timeline.next_playing("tick", "-1").map(tick => tick.passes[0].index) == 0
  expect timeline.previous_playing("tick", "1").map(tick => tick.passes[0].index) == 999_999_999
}

test "a skip passes over billions of other names, and of namesakes that are trimmed away" {
  waits = gap<Char>("1").named("wait").repeated(1_000_000_000)
  cut = sequence([leaf('a', "1").named("finale"), leaf('b', "1")]).trimmed("1", "2")
  finale = leaf('c', "5").named("finale")
  timeline = sequence([waits, cut.repeated(1_000_000_000), finale]).resolve()
  expect start_of(timeline.next_playing("finale", "0")) == "2000000000"
  expect timeline.previous_playing("finale", "2000000000") is none
}

test "a marker at the end of one pass comes before a namesake at the start of the next" {
  pass = sequence([leaf('a', "1").named("x"), leaf('z', "0").named("x")])
  timeline = pass.repeated(3).resolve()
  expect timeline.next_playing("x", "0").map(one => one.duration) == "0"
  expect timeline.previous_playing("x", "3/2").map(one => one.duration) == "1"
}

test "playings that a trim makes start together are in the order that they were written" {
  late = sequence<Char>([gap("1"), leaf('a', "3").named("x")])
  timeline = parallel([late, leaf('b', "4").named("x")]).repeated(2).trimmed("2", "4").resolve()
  expect timeline.next_playing("x", "-1").map(one => one.duration) == "3"
  expect timeline.previous_playing("x", "1").map(one => one.duration) == "4"
}

test "a skip reaches the last of 2^126 passes" {
  most = Int.max_value()
  timeline = leaf('a', "1").named("x").repeated(most).repeated(most).resolve()
  last = timeline.previous_playing("x", timeline.length()) else panic("there are plenty")
  expect last.passes.map(pass => pass.index) == [most - 1, most - 1]
  expect timeline.next_playing("x", last.start.sub("1")) == last
  expect timeline.next_playing("x", last.start) is none
}

// Draws repeats within trims within repeats. The model would unroll every pass of every level, so
// these are compared with the package's own full list, which is compared with the model elsewhere.
fn random_loops(edit rng: Rng, depth: Int) -> Part<Char> {
  var parts = List.filled_by(1 + rng.below(3), _ => {
    part = gap<Char>(Ratio(rng.below(3))).repeated(1 + rng.below(2))
    if rng.below(3) == 0 { part } else { part.named(["x", "y"][rng.below(2)]) }
  })

  if depth == 0 { return sequence(parts) }
  parts.push(random_loops(edit rng, depth - 1))
  if depth > 1 and rng.below(2) == 0 { parts.push(random_loops(edit rng, 1)) }

  rng.shuffle(edit parts)
  pass = if rng.below(2) == 0 { sequence(parts) } else { parallel(parts) }
  looped = random_repeat(edit rng, if rng.below(3) == 0 { pass.reversed() } else { pass })
  if depth <= 2 and rng.below(2) == 0 { return looped }

  length = looped.natural_length.floor() else panic("it's a small number")
  from = rng.below(length + 1)
  looped.trimmed(Ratio(from), Ratio(min(from + 1 + rng.below(12), length)))
}

// Half of these have a break, and `part` may be either the pass or the break.
fn random_repeat(edit rng: Rng, part: Part<Char>) -> Part<Char> {
  count = 1 + rng.below(4)
  match rng.below(4) {
    0 => part.repeated_with_break(count, random_loops(edit rng, 0))
    1 => random_loops(edit rng, 0).repeated_with_break(count + 1, part).reversed()
    else => part.repeated(count)
  }
}

// Skips both ways from -1/2, and from every half after that until just before `stop`.
fn expect_skips_match_a_scan(timeline: Timeline<Char>, name: Str, stop: Int) {
  all = timeline.playings().filter(playing => playing.payload == name)
  for halves in -1..2 * stop {
    time = Ratio(halves, 2)
    expect timeline.next_playing(name, time) == all.first_where(one => one.start.compare(time) > 0)
    expect timeline.previous_playing(name, time)
      == all.last_where(one => one.start.compare(time) < 0)
  }
}

test "a skip agrees with the full list, under more loops and cuts than are followed" (seed: u64) {
  var rng = random.new(seed)
  timeline = random_loops(edit rng, depth: rng.below(14)).resolve()
  expect_skips_match_a_scan(timeline, ["x", "y"][rng.below(2)], stop: 13)
}

test "a skip finds a cue among its namesakes, however often it has been looped and cut" {
  x = leaf('!', "0").named("x")
  var part = sequence<Char>([gap("1"), x, gap("1")])
  for _ in 0..40 {
    part = part.repeated(3).trimmed("3/2", "9/2").at_speed("3/2")
  }

  timeline = sequence([x, part, part.trimmed("0", "1"), x]).resolve()
  expect start_of(timeline.next_playing("x", "0")) == "1"
  expect start_of(timeline.next_playing("x", "1")) == "3"
  expect start_of(timeline.previous_playing("x", "3")) == "1"
  expect start_of(timeline.previous_playing("x", "1")) == "0"
}

test "a skip doesn't find a section that trims have cut to an instant" {
  x = leaf('a', "2").named("x")

  // Reversed, this trim keeps its end, which is in the middle of the section.
  half = each(x, x.repeated(1)).trimmed("1", "2").reversed()
  timeline = sequence([half, leaf('b', "1")]).trimmed("1", "2").resolve()
  expect timeline.playings().is_empty() and timeline.next_playing("x", "-1") is none
}

test "a skip finds a break, but none after the last pass" {
  timeline = exercise().resolve()
  expect start_of(timeline.next_playing("rest", "30")) == "70"
  expect timeline.next_playing("rest", "70") is none
  expect timeline.previous_playing("rest", "1000") == timeline.playings()[3]
  expect start_of(timeline.previous_playing("rest", "1000")) == "70"
  expect exercise(each(0, 1)).resolve().next_playing("rest", "-1") is none
}

// Takes `length`, and has playings of "x" at each end, which their passes tell apart.
fn bracketed(length: Int) -> Part<Char> {
  x = gap<Char>("0").named("x")
  sequence([x, gap(Ratio(length)), x.repeated(2)])
}

test "namesakes that start together in a pass and a break are in order of play" {
  forward =
    bracketed(each(0, 1)).repeated_with_break(each(1..=4), bracketed(each(0, 1)).repeated(1))
  expect_skips_match_a_scan(each(forward, forward.reversed()).resolve(), "x", stop: 8)
}
