// Makes random trees for the model, and builds the same ones with the package.

import random { Rng }
import timelines { Part, Ratio }

import ./model { Tree }
import ./plain_fraction { Fraction }

// Either way there are few numbers, so that edges often coincide.
pub type Numbers = small | past_64_bits

pub fn random_tree(edit rng: Rng, numbers: Numbers, depth: Int = 4) -> Tree {
  if depth == 0 or rng.below(8) == 0 { return random_end(edit rng, numbers) }
  match rng.below(11) {
    0 => :repeat(random_tree(edit rng, numbers, depth - 1), rng.below(5))
    1 => :speed(random_tree(edit rng, numbers, depth - 1), random_factor(edit rng, numbers))
    2 => :reverse(random_tree(edit rng, numbers, depth - 1))
    3 => random_trim(edit rng, random_tree(edit rng, numbers, depth - 1))
    4 => {
      tree = random_tree(edit rng, numbers, depth - 1)
      :fit(tree, tree.length().plus(random_length(edit rng, numbers)))
    }
    5 => :repeat_with_break(
      random_tree(edit rng, numbers, depth - 1),
      rng.below(5),
      random_tree(edit rng, numbers, depth - 1),
    )
    6..=8 => :sequence(random_trees(edit rng, numbers, depth - 1))
    else => :parallel(random_trees(edit rng, numbers, depth - 1))
  }
}

// A group that's wide enough to have an index, whose parts mostly start with a gap. It's inside a
// few calls that move it, turn it or cut it.
pub fn random_sheet(edit rng: Rng, numbers: Numbers) -> Tree {
  cues = List.filled_by(17 + rng.below(8), _ => {
    wait = random_length(edit rng, numbers).times(Fraction(rng.below(4)))
    Tree.sequence([:gap(wait), random_tree(edit rng, numbers, rng.below(4))])
  })

  var tree: Tree = :parallel(cues)
  for _ in 0..rng.below(4) {
    tree = match rng.below(7) {
      0 => :repeat(tree, 2)
      1 => :speed(tree, random_factor(edit rng, numbers))
      2 => :reverse(tree)
      3 => random_trim(edit rng, tree)
      4 => :sequence(random_trees(edit rng, numbers, 1) + [tree])
      5 => :repeat_with_break(random_tree(edit rng, numbers, 1), 2, tree)
      else => :parallel(random_trees(edit rng, numbers, 2) + [tree])
    }
  }

  tree
}

// A tree that's cut in two a few times. Something may be put between the pieces, or left out, and
// the result may be moved, turned, stretched or repeated before the next cut.
pub fn random_edits(edit rng: Rng, numbers: Numbers) -> Tree {
  var tree: Tree = :sequence(List.filled_by(3, _ => random_tree(edit rng, numbers, 2)))
  for _ in 0..2 + rng.below(2) {
    (length, slices) = (tree.length(), 1 + rng.below(6))
    early = rng.below(slices + 1)
    late = if rng.below(2) == 0 { early } else { early + rng.below(slices + 1 - early) }
    tree = :sequence([
      :trim(tree, Fraction(0), length.times(Fraction(early, slices))),
      random_tree(edit rng, numbers, rng.below(2)),
      :trim(tree, length.times(Fraction(late, slices)), length),
    ])

    tree = match rng.below(10) {
      0 => random_trim(edit rng, :repeat(tree, 2))
      1 => :speed(tree, random_factor(edit rng, numbers))
      2 => :reverse(tree)
      3 => :fit(tree, tree.length().plus(random_length(edit rng, numbers)))
      4 => :repeat_with_break(tree, rng.below(3), random_tree(edit rng, numbers, 1))
      5 => :repeat_with_break(random_tree(edit rng, numbers, 1), rng.below(3), tree)
      6 => :parallel(random_trees(edit rng, numbers, 1) + [tree])
      else => tree
    }
  }

  tree
}

// Names some parts of a tree, with numbers below `names`. Each leaf is labeled anew, with a bit for
// each name that's around it.
pub fn with_names(edit rng: Rng, tree: Tree, names: Int, around: Int = 0) -> Tree {
  if rng.below(4) == 0 {
    name = rng.below(names)
    return :named(with_names(edit rng, tree, names, around | (1 << name)), name)
  }

  match tree {
    :leaf(_, duration) => :leaf(around, duration)
    :gap(_) | :flexible_gap(_) | :named(_, _) => tree
    :sequence(trees) => :sequence(trees.map(inner => with_names(edit rng, inner, names, around)))
    :parallel(trees) => :parallel(trees.map(inner => with_names(edit rng, inner, names, around)))
    :repeat(inner, count) => :repeat(with_names(edit rng, inner, names, around), count)
    :repeat_with_break(inner, count, between) => :repeat_with_break(
      with_names(edit rng, inner, names, around),
      count,
      with_names(edit rng, between, names, around),
    )
    :speed(inner, factor) => :speed(with_names(edit rng, inner, names, around), factor)
    :reverse(inner) => :reverse(with_names(edit rng, inner, names, around))
    :fit(inner, length) => :fit(with_names(edit rng, inner, names, around), length)
    :trim(inner, from, to) => :trim(with_names(edit rng, inner, names, around), from, to)
  }
}

fn random_end(edit rng: Rng, numbers: Numbers) -> Tree {
  length = random_length(edit rng, numbers)
  match rng.below(8) {
    0 => :gap(length)
    1 | 2 => :flexible_gap(random_factor(edit rng, numbers))
    else => :leaf(rng.below(1000), length)
  }
}

pub fn random_trim(edit rng: Rng, tree: Tree) -> Tree {
  slices = 1 + rng.below(6)
  (a, b) = (rng.below(slices + 1), rng.below(slices + 1))
  length = tree.length()
  :trim(tree, length.times(Fraction(min(a, b), slices)), length.times(Fraction(max(a, b), slices)))
}

fn random_trees(edit rng: Rng, numbers: Numbers, depth: Int) -> List<Tree> {
  count = [0, 1, 2, 2, 2, 3, 3, 3][rng.below(8)]
  List.filled_by(count, _ => random_tree(edit rng, numbers, depth))
}

fn random_length(edit rng: Rng, numbers: Numbers) -> Fraction {
  Fraction(rng.below(4), 1 + rng.below(3)).times(random_scale(edit rng, numbers))
}

fn random_factor(edit rng: Rng, numbers: Numbers) -> Fraction {
  Fraction(1 + rng.below(3), 1 + rng.below(3)).times(random_scale(edit rng, numbers))
}

// These give times on both sides of an Int's limit, and times that no float tells apart.
pub fn random_scale(edit rng: Rng, numbers: Numbers) -> Fraction {
  (one, most) = (Fraction(1), Fraction(Int.max_value()))
  if numbers is :small { return one }

  hair = one.over(most).over(most)
  [one, one, one.plus(hair), one.minus(hair), most, most.plus(one), one.over(most)][rng.below(7)]
}

pub fn to_ratio(fraction: Fraction) -> Ratio {
  Ratio.parse("{fraction}") else panic("both print the same way")
}

pub fn build(tree: Tree) -> Part<Int> {
  match tree {
    :leaf(label, duration) => timelines.leaf(label, to_ratio(duration))
    :gap(length) => timelines.gap(to_ratio(length))
    :flexible_gap(weight) => timelines.flexible_gap(to_ratio(weight))
    :sequence(trees) => timelines.sequence(trees.map(build))
    :parallel(trees) => timelines.parallel(trees.map(build))
    :repeat(inner, count) => build(inner).repeated(count)
    :repeat_with_break(inner, count, between) =>
      build(inner).repeated_with_break(count, build(between))
    :speed(inner, factor) => build(inner).at_speed(to_ratio(factor))
    :reverse(inner) => build(inner).reversed()
    :fit(inner, length) => build(inner).fitted(to_ratio(length))
    :trim(inner, from, to) => build(inner).trimmed(to_ratio(from), to_ratio(to))
    :named(inner, name) => build(inner).named("{name}")
  }
}
