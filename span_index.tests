import ./ratio { Ratio }
import ./span { Point, Side }

// There are few times, so that edges often coincide.
type Time = Int where 0 <= it < 8
data Edges { first: Time, first_side: Side, last: Time, last_side: Side }

fn Edges.span(self) -> Span {
  Span {
    first: Point { time: Ratio(@first), side: @first_side },
    last: Point { time: Ratio(@last), side: @last_side },
  }
}

test "an index finds what a scan does, in the same order" (all: List<Edges?>, edges: Edges) {
  (spans, wanted) = (all.map(maybe => maybe.map(one => one.span())), edges.span())
  var scanned = List<Int>()
  for position, maybe in spans {
    if maybe is some(span) and span.meets(wanted) { scanned.push(position) }
  }

  expect SpanIndex(spans).find(wanted) == scanned
}
