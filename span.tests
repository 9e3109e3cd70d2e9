test "an instant catches an event from its start until just before its end" {
  time = each(0..=4)
  expect Span.instant(Ratio(time)).catches("1", "3") == (1 <= time < 3)
  expect not Span.instant(Ratio(time)).catches("2", "2")
}

test "a window catches the events that overlap it, and the markers inside it" {
  (from, to) = (each(0..=4), each(0..=4))
  window = Span.half_open(Ratio(from), Ratio(to))
  expect window.catches("1", "3") == (max(from, 1) < min(to, 3))
  expect window.catches("2", "2") == (from <= 2 < to)
}

test "an instant touches one part, and a window also those that end where it starts" {
  boundaries: List<Ratio> = ["0", "1", "1", "2", "3"]
  expect Span.instant("1").parts_touched(boundaries) == Positions { start: 2, stop: 3 }
  expect Span.half_open("1", "2").parts_touched(boundaries) == Positions { start: 0, stop: 3 }
  expect Span.closed("3/2", "2").parts_touched(boundaries) == Positions { start: 2, stop: 4 }
}

test "passes are found as if they were the parts of a sequence" {
  (period, count) = (Ratio(each(0, 2), 3), each(0..=2))
  first = Point { time: Ratio(each(0..=4), 3), side: each(Side.all) }
  last = Point { time: Ratio(each(0..=4), 3), side: each(Side.all) }
  boundaries = List.filled_by(count + 1, pass => period.mul(Ratio(pass)))
  span = Span { first, last }.intersection(Span.closed("0", boundaries[count]))
  expect span.is_empty() or span.passes_touched(period, count) == span.parts_touched(boundaries)
}
