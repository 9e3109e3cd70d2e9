// Cuts random parts in two, and compares the pieces with the whole. This doesn't use the model's
// rule for trims, so it can't share a mistake in it.

import random
import timelines { Part, Ratio }

import ./random_trees { Numbers, build, random_tree }

// Describes each marker, as if the part started at `start`.
fn markers(part: Part<Int>, start: Ratio) -> List<Text> {
  part.resolve().events().filter(event => event.start == event.end).map(event => {
    "{event.payload} at {event.start.add(start)} in {event.passes}"
  })
}

test "wherever a part is cut, its two pieces play each marker exactly once" (seed: u64) {
  numbers = each(Numbers.all)
  var rng = random.new(seed)
  part = build(random_tree(edit rng, numbers))
  length = part.natural_length

  // A part that takes no time can't be cut in two.
  if length == "0" { return }

  edges = part.resolve().events().flat_map(event => [event.start, event.end])
  var cuts: List<Ratio> = ["0", length, length.div("2")]
  for _ in 0..5 {
    if rng.choice(edges) is some(edge) { cuts.push(edge) }
  }

  for cut in cuts {
    pieces = markers(part.trimmed("0", cut), "0") + markers(part.trimmed(cut, length), cut)
    expect pieces == markers(part, "0")
  }
}
