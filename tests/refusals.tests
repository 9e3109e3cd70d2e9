import timelines { Problem, flexible_gap, gap, leaf }

// Returns the message that `call` fails with.
fn refusal<Made>(call: fn() -> Made fails Problem) -> Text {
  _ = call() catch problem { return "{problem}" }
  panic("the call should have been refused")
}

test "a refusal says which number was wrong" {
  part = leaf('a', "2")
  expect refusal(() => leaf('a', "-1/2")) == "a length can't be negative, but this one is -1/2"
  expect refusal(() => gap<Char>("-3")) == "a length can't be negative, but this one is -3"
  expect refusal(() => flexible_gap<Char>("-4")) == "a weight has to be above 0, but this one is -4"
  expect refusal(() => part.repeated(-5)) == "a part can't be repeated -5 times"
  expect refusal(() => part.at_speed("-6")) == "a speed has to be above 0, but this one is -6"
  expect refusal(() => part.fitted("1")) == "a part that lasts 2 doesn't fit in 1"
  expect refusal(() => part.trimmed("-1", "1")) == "a part that lasts 2 can't be trimmed at -1"
  expect refusal(() => part.trimmed("1", "5/2")) == "a part that lasts 2 can't be trimmed at 5/2"
  expect refusal(() => part.trimmed("1", "0")) == "the time from 1 to 0 ends before it starts"
  expect refusal(() => part.resolve().events_in("4", "3"))
    == "the time from 4 to 3 ends before it starts"
}
