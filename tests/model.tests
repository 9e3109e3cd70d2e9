// A slow, plain timeline. It unrolls everything into a list, and calls none of the package's code.

import ./plain_fraction { Fraction, earlier, greatest, later, total }

pub type Tree =
  | leaf(Int, Fraction)
  | gap(Fraction)
  | sequence(List<Tree>)
  | parallel(List<Tree>)
  | repeat(Tree, Size)
  | speed(Tree, Fraction)
  | reverse(Tree)
  | trim(Tree, Fraction, Fraction)

pub data Played {
  label: Int,
  duration: Fraction,
  start: Fraction,
  end: Fraction,

  // The leaf's own clock starts at `local_start`, and moves at `rate`.
  local_start: Fraction,
  rate: Fraction,

  // An index and a count for each repeat.
  passes: List<(Int, Int)> = [],
}

pub fn Played.local_time(self, time: Fraction) -> Fraction {
  @local_start.plus(time.minus(@start).times(@rate))
}

pub fn Played.is_active(self, time: Fraction) -> Bool {
  not time.is_below(@start) and time.is_below(@end)
}

pub fn Played.is_within(self, from: Fraction, to: Fraction) -> Bool {
  if @start == @end { return not @start.is_below(from) and @start.is_below(to) }
  later(@start, from).is_below(earlier(@end, to))
}

fn Played.delayed(self, delay: Fraction) -> Played {
  Played { ..self, start: @start.plus(delay), end: @end.plus(delay) }
}

fn Played.sped_up(self, factor: Fraction) -> Played {
  Played { ..self, start: @start.over(factor), end: @end.over(factor), rate: @rate.times(factor) }
}

fn Played.mirrored(self, length: Fraction) -> Played {
  Played {
    ..self,
    start: length.minus(@end),
    end: length.minus(@start),
    local_start: @local_time(@end),
    rate: @rate.times(Fraction(-1)),
  }
}

fn Played.cut(self, from: Fraction, to: Fraction, length: Fraction) -> Played? {
  is_final_marker = @start == length and to == length
  if not @is_within(from, to) and not is_final_marker { return none }

  start = later(@start, from)
  Played {
    ..self,
    start: start.minus(from),
    end: earlier(@end, to).minus(from),
    local_start: @local_time(start),
  }
}

pub fn Tree.length(self) -> Fraction {
  match self {
    :leaf(_, length) | :gap(length) => length
    :sequence(trees) => total(trees.map(tree => tree.length()))
    :parallel(trees) => greatest(trees.map(tree => tree.length()))
    :repeat(tree, count) => total(List.filled(count, tree.length()))
    :speed(tree, factor) => tree.length().over(factor)
    :reverse(tree) => tree.length()
    :trim(_, from, to) => to.minus(from)
  }
}

// Returns every event, in no particular order.
pub fn Tree.unroll(self) -> List<Played> {
  zero = Fraction(0)
  match self {
    :leaf(label, duration) => [
      Played { label, duration, start: zero, end: duration, local_start: zero, rate: Fraction(1) },
    ]
    :gap(_) => []
    :sequence(trees) => unroll_in_turn(trees).flat_map(events => events)
    :parallel(trees) => trees.flat_map(tree => tree.unroll())
    :repeat(tree, count) => numbered(unroll_in_turn(List.filled(count, tree)))
    :speed(tree, factor) => tree.unroll().map(played => played.sped_up(factor))
    :reverse(tree) => tree.unroll().map(played => played.mirrored(tree.length()))
    :trim(tree, from, to) => tree.unroll().filter_map(played => played.cut(from, to, tree.length()))
  }
}

// Returns each tree's events, when they play one after another.
fn unroll_in_turn(trees: [Tree]) -> List<List<Played>> {
  var turns = List<List<Played>>(), now = Fraction(0)
  for tree in trees {
    turns.push(tree.unroll().map(played => played.delayed(now)))
    now = now.plus(tree.length())
  }

  turns
}

fn numbered(passes: [List<Played>]) -> List<Played> {
  var all = List<Played>()
  for index, events in passes {
    for played in events {
      all.push(Played { ..played, passes: [(index, passes.size)] + played.passes })
    }
  }

  all
}
