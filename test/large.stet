// Times large timelines of several shapes, and panics if an answer has the wrong size.

import timelines { Part, Ratio, gap, leaf, parallel, sequence }

fn long_sequence(size: Size) -> Part<Int> {
  sequence(List.filled_by(size, at => leaf(at, Ratio(1, 1 + at % 12))))
}

fn deep_sequence(size: Size) -> Part<Int> {
  var part = leaf(0, "1")
  for at in 1..size { part = sequence([part, leaf(at, "1/3")]).reversed() }

  part
}

fn staggered_group(size: Size) -> Part<Int> {
  parallel(List.filled_by(size, at => sequence<Int>([gap(Ratio(at)), leaf(at, "1")])))
}

// Each beat has its own tempo, so the times have hundreds of digits.
fn accelerando(size: Size) -> Part<Int> {
  sequence(List.filled_by(size, at => leaf(at, "1").at_speed(Ratio(60 + at, 60))))
}

// Exactly one leaf of `part` has to be active at each instant.
fn measure(name: Str, part: Part<Int>, event_count: Size, instants: Int) {
  start = Clock.monotonic()
  timeline = part.resolve()
  resolved = Clock.monotonic()
  if timeline.events().size != event_count { panic("the full list has the wrong size") }

  listed = Clock.monotonic()
  for step in 0..instants {
    time = timeline.length().mul(Ratio(step, instants))
    if timeline.at(time).size != 1 { panic("exactly one leaf should be active") }
  }

  per_instant = (Clock.monotonic() - listed).micros() * 1000 / instants
  timings = "resolve {resolved - start}, list {listed - resolved}, an instant {per_instant}ns"
  Console.print("{name}, {event_count.with_commas()} events: {timings}")
}

fn main() {
  measure(
    "nested repeats",
    long_sequence(10).repeated(100).reversed().repeated(1000),
    1_000_000,
    100_000,
  )
  measure("long sequence", long_sequence(1_000_000), 1_000_000, 100_000)
  measure("deep sequence", deep_sequence(1_000_000), 1_000_000, 3)
  measure("staggered group", staggered_group(100_000), 100_000, 20)
  measure("accelerando", accelerando(1000), 1000, 100)
}
