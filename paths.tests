import random

import ./tests/random_trees { Numbers, build, random_tree }

test "both forms of a tree give a path the same length, or none" (seed: u64) {
  var rng = random.new(seed)
  whole = build(random_tree(edit rng, each(Numbers.all)))
  played = Track(whole)
  forms: List<WrittenTree<Int>> = [:laid_out, :parts(whole)]
  for _ in 0..20 {
    path = List.filled_by(rng.below(5), _ => [0, 0, 0, 0, 1, 1, 2, -1][rng.below(8)])
    expect forms[0].length_of(played, path) == forms[1].length_of(played, path)
  }
}
