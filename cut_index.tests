import ./span { Span }

// There are few times, so that edges often coincide.
type Time = Int where 0 <= it < 8

test "an index finds what a scan does, at any cut" (all: List<(Time, Time)>) {
  spans = all.map(((start, length)) => Span.of_event(Ratio(start), Ratio(start + length)))
  var entries = List.filled_by(all.size, position => Entry { position, span: spans[position] })
  entries.sort_by(entry => all[entry.position].0)
  index = CutIndex(entries)
  for halves in -1..30 {
    var cut = List<Int>()
    for position, (start, length) in all {
      if 2 * start <= halves < 2 * (start + length) { cut.push(position) }
    }

    expect index.find(Ratio(halves, 2)) == cut.first().map(first => (first, cut[cut.size - 1]))
  }
}
