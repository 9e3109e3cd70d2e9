import ./timelines { Part, gap, leaf, sequence }

fn index_of(outline: Part<Text>) -> NameIndex { NameIndex(layout.lay_out(outline)) }

// Where "a" can be in this part, if it follows another "a" at 0.
fn reach_of(part: Part<Text>) -> Reach {
  index = index_of(sequence([leaf<Text>("a", "0"), part]))
  :either(_, late) = index.branches[index.roots["a"]].kind else panic("there are two")
  index.branches[late].reach
}

fn blink() -> Part<Text> { sequence<Text>([gap("1"), leaf("a", "2"), leaf("b", "7")]) }

test "a branch reaches from its first playing to its last, through any number of repeats" {
  var part = blink().repeated(1000).reversed().repeated(1000)
  for _ in 0..each(0, 500) { part = part.repeated(1) }

  expect reach_of(part).span == Span.open("7", "9999999")
  expect reach_of(part).last_start == "9999997"
}

test "a name has no branch in the loops that only lead to its sections" {
  var part = sequence(List.filled_by(100, at => leaf("cue {at}", "1")))
  for _ in 0..100 { part = part.repeated(2) }

  expect index_of(part).branches.size == 100
  expect index_of(sequence([part, part])).branches.size == 500
}
