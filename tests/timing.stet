// How test/'s scripts time their questions.

import timelines { Problem }

pub const question_count = 10_000

// Asks each question in turn, by its number from 0. Panics if `is_right` says that an answer is
// wrong, or as soon as they've taken a second in all.
pub fn time_questions(name: Str, is_right: fn(Int) -> Bool fails Problem) {
  start = Clock.monotonic()
  for number in 0..question_count {
    if not is_right(number) { panic("{name}: answer {number} is wrong") }
    if Clock.monotonic() - start >= 1s { panic("{name}: the questions are too slow") }
  }

  Console.print("{name}: {question_count.with_commas()} in {Clock.monotonic() - start}")
}
