// A slow, plain timeline. It unrolls everything into a list, and calls none of the package's code.

import ./plain_fraction { Fraction, earlier, greatest, later, total }

pub type Tree =
  | leaf(Int, Fraction)
  | gap(Fraction)
  | flexible_gap(Fraction)
  | sequence(List<Tree>)
  | parallel(List<Tree>)
  | repeat(Tree, Size)
  | repeat_with_break(Tree, Size, Tree)
  | speed(Tree, Fraction)
  | reverse(Tree)
  | fit(Tree, Fraction)
  | trim(Tree, Fraction, Fraction)
  | named(Tree, Int)

// An event, or a section's playing, whose label is its name.
pub data Played {
  label: Int,
  is_section: Bool = false,
  duration: Fraction,
  start: Fraction,
  end: Fraction,

  // The leaf's own clock starts at `local_start`, and moves at `rate`.
  local_start: Fraction,
  rate: Fraction,

  // An index and a count for each repeat.
  passes: List<(Int, Int)> = [],

  // Its place in each group, repeat or section around it, from the outermost inward.
  route: List<Place> = [],
}

// Reversal changes the order of turns, but not that of a parallel group's lanes.
pub type Place = turn(Int) | lane(Int)

fn Place.mirrored(self) -> Place {
  if self is :turn(rank) { :turn(-rank) } else { self }
}

fn Place.rank(self) -> Int {
  match self {
    :turn(rank) | :lane(rank) => rank
  }
}

fn Played.inside(self, place: Place) -> Played { Played { ..self, route: [place] + @route } }

fn Played.is_listed_before(self, other: Played) -> Bool {
  if @start != other.start { return @start.is_below(other.start) }
  @route.map(place => place.rank()) < other.route.map(place => place.rank())
}

pub fn Played.local_time(self, time: Fraction) -> Fraction {
  @local_start.plus(time.minus(@start).times(@rate))
}

pub fn Played.is_active(self, time: Fraction) -> Bool {
  not time.is_below(@start) and time.is_below(@end)
}

pub fn Played.is_within(self, from: Fraction, to: Fraction) -> Bool {
  if @start == @end { return not @start.is_below(from) and @start.is_below(to) }
  later(@start, from).is_below(earlier(@end, to))
}

fn Played.delayed(self, delay: Fraction) -> Played {
  Played { ..self, start: @start.plus(delay), end: @end.plus(delay) }
}

fn Played.sped_up(self, factor: Fraction) -> Played {
  Played { ..self, start: @start.over(factor), end: @end.over(factor), rate: @rate.times(factor) }
}

fn Played.mirrored(self, length: Fraction) -> Played {
  Played {
    ..self,
    start: length.minus(@end),
    end: length.minus(@start),
    local_start: @local_time(@end),
    rate: @rate.times(Fraction(-1)),
    route: @route.map(place => place.mirrored()),
  }
}

fn Played.cut(self, from: Fraction, to: Fraction, length: Fraction) -> Played? {
  if from == to and length != Fraction(0) { return none }

  is_final_marker = @start == length and to == length
  if not @is_within(from, to) and not is_final_marker { return none }

  start = later(@start, from)
  Played {
    ..self,
    start: start.minus(from),
    end: earlier(@end, to).minus(from),
    local_start: @local_time(start),
  }
}

// Writes out `count` passes, with a break between each and the next.
fn written_out(pass: Tree, count: Size, between: Tree) -> List<Tree> {
  var trees = List<Tree>()
  for _ in 0..count {
    if not trees.is_empty() { trees.push(between) }
    trees.push(pass)
  }

  trees
}

// How long it plays by itself.
pub fn Tree.length(self) -> Fraction {
  match self {
    :leaf(_, length) | :gap(length) | :fit(_, length) => length
    :flexible_gap(_) => Fraction(0)
    :sequence(trees) => total(trees.map(tree => tree.length()))
    :parallel(trees) => greatest(trees.map(tree => tree.length()))
    :repeat(tree, count) => total(List.filled(count, tree.length()))
    :repeat_with_break(tree, count, between) =>
      Tree.sequence(written_out(tree, count, between)).length()
    :speed(tree, factor) => tree.length().over(factor)
    :reverse(tree) | :named(tree, _) => tree.length()
    :trim(_, from, to) => to.minus(from)
  }
}

fn Tree.weight(self) -> Fraction {
  match self {
    :leaf(_, _) | :gap(_) | :fit(_, _) | :trim(_, _, _) => Fraction(0)
    :flexible_gap(weight) => weight
    :sequence(trees) => total(trees.map(tree => tree.weight()))
    :parallel(trees) => greatest(trees.map(tree => tree.weight()))
    :repeat(tree, count) => total(List.filled(count, tree.weight()))
    :repeat_with_break(tree, count, between) =>
      Tree.sequence(written_out(tree, count, between)).weight()
    :speed(tree, factor) => tree.weight().over(factor)
    :reverse(tree) | :named(tree, _) => tree.weight()
  }
}

fn Tree.length_within(self, available: Fraction) -> Fraction {
  if @weight() == Fraction(0) { @length() } else { available }
}

// Returns how long each tree plays, when together they last `length`.
fn share_out(trees: [Tree], length: Fraction) -> List<Fraction> {
  spare = length.minus(total(trees.map(tree => tree.length())))
  if spare == Fraction(0) { return trees.map(tree => tree.length()) }

  weight = total(trees.map(tree => tree.weight()))
  trees.map(tree => tree.length().plus(spare.times(tree.weight()).over(weight)))
}

pub fn Tree.events(self) -> List<Played> { @in_order().filter(played => not played.is_section) }
pub fn Tree.playings(self) -> List<Played> { @in_order().filter(played => played.is_section) }

// Returns every event and playing, in the order that the package has to list them in.
fn Tree.in_order(self) -> List<Played> {
  var all = @unroll(@length())
  all.sort_with((a, b) => a.is_listed_before(b))
  all
}

// Returns every event and playing, in no particular order, when this lasts `length`.
fn Tree.unroll(self, length: Fraction) -> List<Played> {
  zero = Fraction(0)
  match self {
    :leaf(label, duration) => [
      Played { label, duration, start: zero, end: duration, local_start: zero, rate: Fraction(1) },
    ]
    :gap(_) | :flexible_gap(_) => []
    :sequence(trees) => unroll_in_turn(trees, length).flat_map(events => events)
    :parallel(trees) => unroll_together(trees, length)
    :fit(tree, _) => tree.unroll(tree.length_within(length))
    :repeat(tree, count) => numbered(unroll_in_turn(List.filled(count, tree), length))
    :repeat_with_break(tree, count, between) => {
      // A break goes with the pass that's written before it.
      turns = unroll_in_turn(written_out(tree, count, between), length)
      numbered(turns.chunks(2).map(pair => pair.flat_map(events => events)))
    }
    :speed(tree, factor) => tree.unroll(length.times(factor)).map(played => played.sped_up(factor))
    :reverse(tree) => tree.unroll(length).map(played => played.mirrored(length))
    :trim(tree, from, to) =>
      tree.unroll(tree.length()).filter_map(played => played.cut(from, to, tree.length()))
    :named(tree, label) => {
      section = Played {
        label,
        is_section: true,
        duration: length,
        start: zero,
        end: length,
        local_start: zero,
        rate: Fraction(1),
      }

      [section] + tree.unroll(length).map(played => played.inside(:lane(0)))
    }
  }
}

// Returns each tree's events, when they play one after another.
fn unroll_in_turn(trees: [Tree], length: Fraction) -> List<List<Played>> {
  var turns = List<List<Played>>(), now = Fraction(0)
  for at, share in share_out(trees, length) {
    turns.push(trees[at].unroll(share).map(played => played.delayed(now).inside(:turn(at))))
    now = now.plus(share)
  }

  turns
}

fn unroll_together(trees: [Tree], length: Fraction) -> List<Played> {
  var all = List<Played>()
  for at, tree in trees {
    all += tree.unroll(tree.length_within(length)).map(played => played.inside(:lane(at)))
  }

  all
}

fn numbered(passes: [List<Played>]) -> List<Played> {
  var all = List<Played>()
  for index, events in passes {
    for played in events {
      all.push(Played { ..played, passes: [(index, passes.size)] + played.passes })
    }
  }

  all
}

// Returns the path and the length of this and of every part in it, when this lasts `length`.
pub fn Tree.measure(self, length: Fraction) -> List<(List<Int>, Fraction)> {
  inside: List<(Tree, Fraction)> = match self {
    :speed(tree, factor) =>
      return tree.measure(length.times(factor)).map(part => (part.0, part.1.over(factor)))
    :reverse(tree) | :named(tree, _) => return tree.measure(length)
    :leaf(_, _) | :gap(_) | :flexible_gap(_) => []
    :sequence(trees) => List.filled_by(trees.size, at => (trees[at], share_out(trees, length)[at]))
    :parallel(trees) => trees.map(tree => (tree, tree.length_within(length)))
    :fit(tree, _) => [(tree, tree.length_within(length))]
    :repeat(tree, 0) | :trim(tree, _, _) => [(tree, tree.length())]
    :repeat(tree, count) => [(tree, length.over(Fraction(count)))]
    :repeat_with_break(tree, count, between) => {
      shares = share_out(written_out(tree, count, between), length)
      [(tree, shares.get(0) else tree.length()), (between, shares.get(1) else between.length())]
    }
  }

  var all: List<(List<Int>, Fraction)> = [([], length)]
  for position, (tree, share) in inside {
    for (path, part_length) in tree.measure(share) { all.push(([position] + path, part_length)) }
  }

  all
}
