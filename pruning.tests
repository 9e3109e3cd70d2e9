import ./tests/cue_parts { staggered_cues }
import ./tests/helpers { inserted }
import ./timelines { leaf }

fn node_count(part: Part<Int>) -> Int { part.resolve().leaves.nodes.size }

fn beats(count: Size) -> Part<Int> { sequence(List.filled_by(count, at => leaf(at, "1"))) }

test "each insert adds just a few nodes, even if the result is turned and sped up" {
  is_turned = each(false, true)
  var part = leaf(0, "1000"), counts = List<Int>()
  for k in 1..=100 {
    part = inserted(part, part.natural_length.mul(Ratio(k, 101)), leaf(k, "1"))
    if is_turned { part = part.reversed().at_speed("2") }
    if k % 50 == 0 { counts.push(node_count(part)) }
  }

  // Each adds a leaf, and makes another into two trimmed ones. If it's turned, it also adds up to
  // two frames of four nodes.
  expect counts[1] - counts[0] <= 50 * (if is_turned { 12 } else { 4 })
}

test "slices of a long sequence or a sheet are laid out without the rest of it" {
  sheet = parallel(staggered_cues(1000, "1"))
  clip = each(beats(1000), sheet)
  slices = List.filled_by(100, at => clip.trimmed(Ratio(10 * at), Ratio(10 * at + 10)))
  expect node_count(sequence(slices.reversed())) <= 4000
}

test "a timeline with only small trims, or one chain of large ones, isn't pruned" {
  var chain = beats(100)
  for _ in 0..10 {
    chain = sequence([chain, beats(2).trimmed("0", "1")]).trimmed("1", "101")
  }

  expect not chain.bulk.is_spliced() and sequence([chain, chain]).bulk.is_spliced()
}
