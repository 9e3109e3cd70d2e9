// Times large timelines of several shapes, and panics if an answer has the wrong size, or if a cue
// sheet is too slow to play.

import timelines { Part, Ratio, leaf, parallel, sequence }

import /tests/cue_parts { after_gap, numbered_cue, staggered_cues }
import /tests/timing { question_count, time_questions }

fn long_sequence(size: Size) -> Part<Int> {
  sequence(List.filled_by(size, at => leaf(at, Ratio(1, 1 + at % 12))))
}

fn deep_sequence(size: Size) -> Part<Int> {
  var part = leaf(0, "1")
  for at in 1..size { part = sequence([part, leaf(at, "1/3")]).reversed() }

  part
}

fn staggered_group(size: Size) -> Part<Int> { parallel(staggered_cues(size, "1")) }

fn nested_breaks() -> Part<Int> {
  inner = leaf(0, "1/3").repeated_with_break(500, leaf(1, "1/7"))
  inner.reversed().repeated_with_break(1000, leaf(2, "1"))
}

// Each beat has its own tempo, so the times have hundreds of digits.
fn accelerando(size: Size) -> Part<Int> {
  sequence(List.filled_by(size, at => leaf(at, "1").at_speed(Ratio(60 + at, 60))))
}

// Exactly one leaf of `part` has to be active at each instant.
fn measure(name: Str, part: Part<Int>, event_count: Size, instants: Int) {
  start = Clock.monotonic()
  timeline = part.resolve()
  resolved = Clock.monotonic()
  if timeline.events().size != event_count { panic("the full list has the wrong size") }

  listed = Clock.monotonic()
  for step in 0..instants {
    time = timeline.length().mul(Ratio(step, instants))
    if timeline.at(time).size != 1 { panic("exactly one leaf should be active") }
  }

  per_instant = (Clock.monotonic() - listed).micros() * 1000 / instants
  timings = "resolve {resolved - start}, list {listed - resolved}, an instant {per_instant}ns"
  Console.print("{name}, {event_count.with_commas()} events: {timings}")
}

// Times instants and windows that are spread over the whole sheet. A cue has to be playing in each.
fn play(name: Str, sheet: Part<Int>) {
  timeline = sheet.resolve()
  times = List.filled_by(question_count, at => timeline.length().mul(Ratio(at, question_count)))
  time_questions("{name}, instants", at => not timeline.at(times[at]).is_empty())
  time_questions("{name}, windows", at => {
    not timeline.events_in(times[at], times[at].add("1")).is_empty()
  })
}

fn play_sheets() {
  cues = staggered_cues(100_000, "3")
  play("cue sheet", parallel(cues))
  play("reversed and repeated", parallel(cues).reversed().repeated(1000))

  var last_first = cues.reversed()
  last_first.insert(50_000, leaf(-1, "100002"))
  play("last first, with house lights", parallel(last_first))
}

// Cue number `at` has to start at `at`, and be named both "cue" and "cue {at}".
fn play_sections(name: Str, part: Part<Int>, size: Size) {
  start = Clock.monotonic()
  timeline = part.resolve()
  Console.print("{name}: resolve {Clock.monotonic() - start}")

  cues = List.filled_by(question_count, at => Ratio(2 + at * size / question_count))
  time_questions("  instants", at => not timeline.playings_at(cues[at]).is_empty())
  time_questions("  skips on", at => {
    timeline.next_playing("cue", cues[at])?.start == cues[at].add("1")
  })

  time_questions("  skips back", at => {
    timeline.previous_playing("cue", cues[at])?.start == cues[at].sub("1")
  })

  time_questions("  skips by name", at => {
    timeline.next_playing("cue {cues[at]}", "0")?.start == cues[at]
  })
}

fn play_named_cues() {
  cues = List.filled_by(100_000, at => after_gap(at, numbered_cue(at, "3")))
  play_sections("named sheet, last first", parallel(cues.reversed()), 100_000)

  in_turn = sequence(List.filled_by(100_000, at => numbered_cue(at, "1")))
  play_sections("named sequence, repeated", in_turn.repeated(1_000_000_000), 100_000)

  with_breaks = in_turn.repeated_with_break(Int.max_value(), in_turn)
  play_sections("named sequence, as its own break", with_breaks, 100_000)
}

// Inserts and removes by turns, all over a clip that lasts at least 100,000.
fn edit_by_cuts(name: Str, clip: Part<Int>, edits: Size, limit: Duration) {
  var part = clip
  for k in 0..edits {
    (cut, end) = (Ratio(k * 38_371 % 90_000), part.natural_length)
    pieces: List<Part<Int>> = if k % 2 == 0 {
      [part.trimmed("0", cut), leaf(k, "1").named("insert"), part.trimmed(cut, end)]
    } else {
      [part.trimmed("0", cut), part.trimmed(cut.add("1"), end)]
    }

    part = sequence(pieces)
  }

  start = Clock.monotonic()
  timeline = part.resolve()
  elapsed = Clock.monotonic() - start
  Console.print("{name}, {edits} edits: resolve {elapsed}")
  if timeline.at("95000").is_empty() { panic("the clip should be playing") }
  if elapsed >= limit { panic("the edits are too slow to resolve") }
}

fn edit_clips() {
  edit_by_cuts("film", leaf(0, "100000").named("film"), 1000, 1s)
  edit_by_cuts("repeated bar", long_sequence(12).repeated(40_000), 1000, 2s)
  edit_by_cuts("staggered group", staggered_group(100_000), 100, 5s)
}

fn main() {
  measure(
    "nested repeats",
    long_sequence(10).repeated(100).reversed().repeated(1000),
    1_000_000,
    100_000,
  )
  measure("nested repeats with breaks", nested_breaks(), 999_999, 100_000)
  measure("long sequence", long_sequence(1_000_000), 1_000_000, 100_000)
  measure("deep sequence", deep_sequence(1_000_000), 1_000_000, 3)
  measure("staggered group", staggered_group(100_000), 100_000, 100_000)
  measure("accelerando", accelerando(1000), 1000, 100)
  play_sheets()
  play_named_cues()
  edit_clips()
}
