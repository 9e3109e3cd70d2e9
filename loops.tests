import ./timelines { Part, gap, leaf, parallel, sequence }

fn flattened(outline: Part<Text>) -> Flattened { flatten(layout.lay_out(outline)) }

test "a section's place in its loop is after the groups, trims and reversals around it" {
  pass = sequence<Text>([leaf("a", "2"), leaf("b", "2"), leaf("c", "2")]).trimmed("2", "5")
  flat = flattened(sequence<Text>([gap("7"), pass.reversed().repeated(4)]).trimmed("0", "9"))
  expect flat.sections.keys() == ["c", "b"]
  expect flat.sections["c"].map(one => (one.start, one.span)) == [("-1", Span.open("0", "1"))]
  expect flat.sections["b"].map(one => (one.start, one.span)) == [("1", Span.open("1", "3"))]
  expect flat.loops[1].visible == Span.half_open("7", "9") and flat.loops[1].period == "3"
}

test "a section knows the innermost loop that it shares with the namesake before it" {
  a = leaf<Text>("a", "1")
  middle = parallel([a.repeated(2), a.repeated(0), a.repeated(2), a]).repeated(2)
  flat = flattened(sequence([middle, a.repeated(2)]))
  expect flat.sections["a"].map(one => (one.loop_id, one.shared_loop))
    == [(2, 2), (3, 1), (1, 1), (4, whole)]
  expect flat.loops[whole].toward(3) == 1 and flat.loops[1].toward(3) == 3
}
