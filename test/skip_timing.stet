// Skips among 100,000 parts that have finished or not yet begun, and panics if an answer is wrong,
// or if 10,000 of one skip take a second.

import random
import timelines { Part, Playing, Ratio, Timeline, gap, leaf, parallel, sequence }

import /tests/cue_parts { after_gap, beat }
import /tests/printing { in_full }
import /tests/timing { time_questions }

const n = 50_000

fn check_skip(name: Str, timeline: Timeline<Int>, expected: Str, skip: fn() -> Playing?) {
  answer = skip()
  printed = answer.map(in_full) else "none"
  if printed != expected { panic("{name} gives {printed}") }
  if answer is some(found)
      and not timeline.playings_at(found.start).any(one => one.event == found) {
    panic("{name} finds something that isn't playing")
  }

  time_questions(name, _ => skip() == answer)
}

fn next(name: Str, timeline: Timeline<Int>, time: Ratio, expected: Str) {
  check_skip("{name}, next", timeline, expected, () => timeline.next_playing("cue", time))
}

fn previous(name: Str, timeline: Timeline<Int>, time: Ratio, expected: Str) {
  check_skip("{name}, previous", timeline, expected, () => timeline.previous_playing("cue", time))
}

fn shuffled_cues() {
  var cues = List.filled_by(2 * n, at => after_gap(at, beat(3))), rng = random.new(1)
  rng.shuffle(edit cues)
  sheet = parallel(cues).resolve()
  next("shuffled cues", sheet, "50000", "cue 50001..50004, locally 0..3 of 3")
  previous("shuffled cues", sheet, "50000", "cue 49999..50002, locally 0..3 of 3")
}

fn repeats_that_end_together() {
  long = List.filled_by(n, at => after_gap(at, beat(1).repeated(2 * n - at)))
  short = List.filled_by(n, at => after_gap(at, beat(1).repeated(2)))
  last_beat = "cue 99999..100000, locally 0..1 of 1, pass 50000 of 50001"
  previous("long repeats first", parallel(long + short).resolve(), "100001", last_beat)
  previous("short repeats first", parallel(short + long).resolve(), "100001", last_beat)
}

fn cues_at_a_cut(name: Str, cues: [Part<Int>]) {
  timeline = parallel(cues).repeated(2).trimmed("50001", "100000").resolve()
  next(name, timeline, "-1", "cue 0..49999, locally 50001..100000 of 100000, pass 0 of 2")
  previous(name, timeline, "49999", "cue 0..49999, locally 2..50001 of 50001, pass 0 of 2")
}

fn short_and_long_cues() {
  short = List.filled_by(n, at => after_gap(at, beat(1)))
  long = List.filled_by(n, at => after_gap(at, beat(2 * n - at)))
  cues_at_a_cut("short cues first", short + long)
  cues_at_a_cut("long cues first", long + short)
}

fn finished_before_a_cut(name: Str, finished: Part<Int>) {
  sheet = parallel(List.filled(n, finished) + [after_gap(25, beat(1))])
  timeline = sheet.repeated(2).trimmed("12", "26").resolve()
  next(name, timeline, "-1", "cue 13..14, locally 0..1 of 1, pass 0 of 2")
  previous(name, timeline, "1", "none")
}

fn trimmed_repeats() {
  finished_before_a_cut("trimmed beats", beat(1).repeated(20).trimmed("0", "12"))
  uneven = sequence<Int>([beat(8), beat(1), gap("11")])
  finished_before_a_cut("trimmed uneven beats", uneven.repeated(2).trimmed("0", "19"))
}

fn main() {
  shuffled_cues()
  repeats_that_end_together()
  short_and_long_cues()
  trimmed_repeats()
}
