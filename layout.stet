// Turns a tree of Parts into Nodes, whose lengths and offsets are all on the timeline's clock.
//
// A tree that's built by a loop can be as deep as it is long, so nothing here recurses.

part proofs/layout

import ./alternation { Alternation, total_of }
import ./event { Event, Pass }
import ./ratio { Ratio }
import ./rational { Rational, integer, total }
import ./spare_time { Sharing, sharing_of, stretched, stretched_length }
import ./span { Position, Span }
import ./span_value { SpanValue }
import ./timelines { Part, lengths_of, weights_of }
import ./unrolling

// Nodes refer to each other by their positions in one list, which starts with the root.
pub const root = 0

pub data Node<T: Owned + Copy> {
  kind: Kind<T>,
  length: Ratio,
  is_backward: Bool,

  // Its children are next to each other in the list, in the order in which they were written.
  first_child: Int,
  child_count: Int,
}

pub type Kind<T: Owned + Copy> =
  | leaf(Leaf<T>)
  | gap
  | sequence(List<Ratio>)  // Where in the node each turn starts, and then where the last ends.
  | parallel
  | repeat(Int)
  | alternation(Alternation)  // Its children are the part that's repeated, and then the break.
  | trim(Span)                // What's kept, counting from the child's start.

// `rate` is how fast the leaf's own clock runs against the timeline's. In reverse it's negative.
pub data Leaf<T: Owned + Copy> { payload: T, duration: Ratio, rate: Ratio }

// Whether every node is exactly as long as what's in it.
pub spec fn is_laid_out<T: Owned + Copy>(nodes: [Node<T>]) -> Bool {
  opaque

  nodes.size > 0
    and every id, node in nodes { node.fits(id, nodes.map(each => each.length.value())) }
}

// `lengths` has the length of each node, and this is node `id`.
pub spec fn Node.fits(self, id: Int, lengths: [Rational]) -> Bool {
  opaque

  stop = @first_child + @child_count
  id < @first_child <= stop <= lengths.size
    and @length.top() >= 0
    and @kind.fills(@length.value(), @is_backward, lengths[@first_child..stop])
}

// Whether a node of this kind takes just `length`, if its children have the lengths `inside`.
pub spec fn Kind.fills(self, length: Rational, is_backward: Bool, inside: [Rational]) -> Bool {
  opaque

  match self {
    :leaf(leaf) => length.times(leaf.speed()) == leaf.duration.value() and leaf.speed().top > 0
    :gap => true
    :sequence(times) => are_end_to_end(times, if is_backward { inside.reversed() } else { inside })
      and span.is_rising(times)
      and times[inside.size].value() == length
    :parallel => every child in inside { child.is_at_most(length) }
    :repeat(count) => inside.size == 1 and count >= 0 and inside[0].times(integer(count)) == length
    :alternation(turns) => inside.size == 2 and turns.is_made_of(inside[0], inside[1], length)
    :trim(kept) => inside.size == 1 and kept.lies_within(inside[0]) and kept.length() == length
  }
}

// Whether the times start at 0, and each is a length after the one before.
pub spec fn are_end_to_end(times: [Ratio], lengths: [Rational]) -> Bool {
  times.size == lengths.size + 1
    and times[0].top() == 0
    and every at, length in lengths { times[at + 1].value() == times[at].value().plus(length) }
}

pub spec fn Leaf.speed(self) -> Rational {
  if @rate.top() < 0 { @rate.value().negated() } else { @rate.value() }
}

pub spec fn Leaf.local_time_at(self, elapsed: Rational) -> Rational {
  opaque

  moved = elapsed.times(@rate.value())
  if @rate.top() < 0 { @duration.value().plus(moved) } else { moved }
}

// Returns what the leaf's own clock shows, `elapsed` after its node starts.
pub fn Leaf.local_time(self, elapsed: Ratio) -> Ratio {
  claim result.value() == @local_time_at(elapsed.value())

  moved = elapsed.mul(@rate)
  if @rate.sign() < 0 { @duration.add(moved) } else { moved }
}

// A leaf that's trimmed to an instant isn't played, unless it was a marker all along.
pub fn Leaf.is_trimmed_away(self, visible: Span) -> Bool {
  visible.first.time.compare(visible.last.time) == 0 and @duration.sign() > 0
}

// Returns the event of a leaf that starts at `origin`, of which the trims leave what's `visible`.
pub fn Leaf.event(self, origin: Ratio, visible: Span, passes: [Pass]) -> Event<T> {
  (start, end) = (visible.first.time, visible.last.time)
  Event {
    payload: @payload,
    start,
    end,
    local_start: @local_time(start.sub(origin)),
    local_end: @local_time(end.sub(origin)),
    duration: @duration,
    passes,
  }
}

pub spec fn Node.extent_at(self, start: Rational) -> SpanValue {
  opaque

  if @kind is :trim(kept) {
    return kept.value().shifted(start.minus(kept.first.time.value()))
  }

  SpanValue.closed(start, start.plus(@length.value()))
}

// Returns where this node's events can be, if it starts at `start`.
pub fn Node.extent(self, start: Ratio) -> Span {
  claim result.value() == @extent_at(start.value())

  if @kind is :trim(kept) { return kept.shifted(start.sub(kept.first.time)) }
  Span.closed(start, start.add(@length))
}

pub fn Node.child(self, position: Int) -> Int? {
  if 0 <= position < @child_count { @first_child + position } else { none }
}

// A node's *turns* are the times that its children play, in order of play.
pub spec fn Node.turn_count(self) -> Int {
  match @kind {
    :leaf(_) | :gap => 0
    :sequence(_) | :parallel | :trim(_) => @child_count
    :repeat(count) => count
    :alternation(turns) => turns.turn_count()
  }
}

pub spec fn Node.child_of_turn(self, turn: Int) -> Int {
  match @kind {
    :sequence(_) if @is_backward => @first_child + @child_count - 1 - turn
    :sequence(_) | :parallel => @first_child + turn
    :alternation(_) => @first_child + turn % 2
    else => @first_child
  }
}

pub spec fn Node.offset_of_turn(self, child: Node<T>, turn: Int) -> Rational {
  match @kind {
    :sequence(times) if 0 <= turn < times.size => times[turn].value()
    :parallel if @is_backward => @length.value().minus(child.length.value())
    :repeat(_) => child.length.value().times(integer(turn))
    :alternation(turns) => turns.offset_of_turn(turn)
    :trim(kept) => kept.first.time.value().negated()
    else => integer(0)
  }
}

// Returns which child plays in a node's `turn`th turn, and how long after the node it starts.
pub fn place_of_turn<T: Owned + Copy>(nodes: [Node<T>], id: Int, turn: Position) -> (Int, Ratio) {
  claim 0 <= id < nodes.size and result.0 == nodes[id].child_of_turn(turn)
  claim if 0 <= result.0 < nodes.size {
    result.1.value() == nodes[id].offset_of_turn(nodes[result.0], turn)
  }

  node = nodes[id]
  match node.kind {
    :leaf(_) | :gap => panic("a node without children has no turns")
    :sequence(times) => {
      position = if node.is_backward { node.child_count - 1 - turn } else { turn }
      (node.first_child + Int(position), times[Int(turn)])
    }
    :parallel => {
      child = node.first_child + Int(turn)
      (child, if node.is_backward { node.length.sub(nodes[child].length) } else { Ratio(0) })
    }
    :repeat(_) => (node.first_child, nodes[node.first_child].length.mul(Ratio(Int(turn))))
    :alternation(turns) => (node.first_child + Int(turn % 2), turns.start_of(turn))
    :trim(kept) => (node.first_child, kept.first.time.neg())
  }
}

// Returns the pass that a turn belongs to, if this is a repeat.
pub fn Node.pass_of_turn(self, turn: Position) -> Pass? {
  claim if 0 <= turn < @turn_count() {
    unrolling.passes_of_turn(self, turn) == if result is some(pass) { [pass] } else { [] }
  }

  match @kind {
    :repeat(count) => Pass { index: Int(if @is_backward { count - 1 - turn } else { turn }), count }
    :alternation(Alternation { count, .. }) => {
      // In reverse, a break plays before the pass whose index it has.
      index = if @is_backward { count - 1 - (turn + 1) / 2 } else { turn / 2 }
      Pass { index: Int(index), count }
    }
    else => none
  }
}

// A part, together with all that its ancestors decide about it.
type Placed<T: Owned + Copy> {
  part: Part<T>,
  outer_speed: Ratio,
  is_backward: Bool,
  stretch: Ratio,
}
  claim @outer_speed.top() > 0 and @stretch.top() >= 0

fn Placed.at_root(whole: Part<T>) -> Placed<T> {
  Placed { part: whole, outer_speed: Ratio(1), is_backward: whole.is_reversed, stretch: Ratio(0) }
}

pub fn lay_out<T: Owned + Copy>(whole: Part<T>) -> List<Node<T>> {
  claim is_laid_out(result)
  claim result.size > 0 and result[root].length.value() == whole.natural_length.value()

  var nodes = List<Node<T>>(), waiting = Deque<Placed<T>>()
  waiting.push_back(Placed.at_root(whole))

  // The length of each node, followed by those of the parts that are waiting.
  spec var lengths: [Rational] = [whole.natural_length.value()]
  proof unstretched(waiting.items()[0])

  while waiting.pop_front() is some(placed) {
    invariant lengths == nodes.map(node => node.length.value()) + final_lengths(waiting.items())
    invariant lengths.size > 0 and lengths[root] == whole.natural_length.value()
    invariant every id, node in nodes { node.fits(id, lengths) }

    children = placed.children()
    spec more = final_lengths(children)
    prove every id, node in nodes { node.fits(id, lengths + more) } by {
      still_fits(node, id, lengths, more)
    }

    spec lengths = lengths + more
    nodes.push(Node {
      kind: placed.kind(children),
      length: placed.length(),
      is_backward: placed.is_backward,
      first_child: nodes.size + 1 + waiting.size,
      child_count: children.size,
    })

    spec (earlier, all) = (waiting.items(), children)
    for at, child in take children {
      invariant identical(waiting.items(), earlier + all[..at])

      waiting.push_back(child)
    }
  }

  nodes
}

// Returns the length that `lay_out` would give the part at the end of a path, without laying out
// any that's beside the path.
pub fn length_at<T: Owned + Copy>(whole: Part<T>, path: [Int]) -> Ratio? {
  claim if result is some(length) { length.top() >= 0 }

  var placed = Placed.at_root(whole)
  for position in path {
    if not (0 <= position < placed.part.shape.child_count()) { return none }
    placed = placed.child(placed.sharing(), position)
  }

  placed.length()
}

// How long the part plays, on the timeline's clock.
spec fn Placed.final_length(self) -> Rational {
  opaque

  claim result.top >= 0

  stretched(@part.natural_length.value(), @part.weight.value(), @stretch.value())
    .over(@outer_speed.value())
}

spec fn final_lengths<T: Owned + Copy>(all: [Placed<T>]) -> [Rational] {
  all.map(placed => placed.final_length())
}

spec fn Placed.inner_speed(self) -> Rational { @outer_speed.value().times(@part.speed.value()) }

// Whether these are the part's children, with lengths that account for all of its own.
spec fn Placed.is_filled_by(self, children: [Placed<T>]) -> Bool {
  length = @final_length()
  match @part.shape {
    :leaf(_, _) | :gap => children.size == 0
    :sequence(_) => total(final_lengths(children)) == length
    :parallel(_) => every child in children { child.fills_group(length) }
    :repeat(_, count) =>
      children.size == 1 and children[0].final_length().times(integer(count)) == length
    :alternation(_, _, count) => children.size == 2
      and total_of(count, children[0].final_length(), children[1].final_length()) == length
    :trim(part, _) => children.size == 1
      and children[0].final_length() == part.natural_length.value().over(@inner_speed())
  }
}

// A part in a parallel group is never longer than the group, and if it can stretch, never shorter.
spec fn Placed.fills_group(self, length: Rational) -> Bool {
  if @part.weight.top() == 0 {
    @final_length().is_at_most(length)
  } else {
    @final_length() == length
  }
}

fn Placed.length(self) -> Ratio {
  spec natural = @part.natural_length.value().over(@outer_speed.value())

  claim result.value() == @final_length()

  // Nothing is squeezed, and only what has a flexible gap is stretched.
  claim natural.is_at_most(result.value()) by { never_squeezed(self) }
  claim if @part.weight.top() == 0 { result.value() == natural } by { unstretched(self) }

  stretched_length(@part, @stretch).div(@outer_speed)
}

fn Placed.speed(self) -> Ratio { @outer_speed.mul(@part.speed) }

// `sharing` is this part's. It's passed in so that it's worked out once for all the children.
fn Placed.child(self, sharing: Sharing, position: Int) -> Placed<T> {
  proved require 0 <= position < @part.shape.child_count(), @shares_by(sharing)
  claim result.is_child_of(self, position)

  part = @part.shape.child(position)
  proof if @part.shape is :parallel(_) { has_room(self, part) }
  child = Placed {
    part: copy part,
    outer_speed: @speed(),
    is_backward: @is_backward != part.is_reversed,
    stretch: sharing.stretch_of(part, position),
  }

  proof if @part.shape is :parallel(_) { group_is_filled(self, child) }
  child
}

fn Placed.sharing(self) -> Sharing {
  claim @shares_by(result)

  proof rational.speeds_cancel(
    stretched(@part.natural_length.value(), @part.weight.value(), @stretch.value()),
    @part.speed.value(),
    @outer_speed.value(),
  )
  sharing_of(@part, @stretch)
}

fn Placed.children(self) -> List<Placed<T>> {
  claim @is_filled_by(result)
  claim every child in result { child.outer_speed.value() == @inner_speed() }

  sharing = @sharing()
  children = List.filled_by(@part.shape.child_count(), position => @child(sharing, position))
  proof children_fill(self, children)
  children
}

fn Placed.kind(self, children: [Placed<T>]) -> Kind<T> {
  proved require @is_filled_by(children)
  claim result.fills(@final_length(), @is_backward, final_lengths(children))

  match @part.shape {
    :leaf(payload, duration) => {
      rate = if @is_backward { @speed().neg() } else { @speed() }
      proof {
        on_own_clock(self)
        rational.negating_twice(@inner_speed())
      }

      :leaf(Leaf { payload, duration, rate })
    }
    :gap => :gap
    :sequence(_) => {
      lengths = children.map(child => child.length())
      prove values(lengths) == final_lengths(children)
      prove values(lengths.reversed()) == final_lengths(children).reversed()
      proof rational.reversing_keeps_the_total(final_lengths(children))
      :sequence(boundaries(if @is_backward { lengths.reversed() } else { lengths }))
    }
    :parallel(_) => :parallel
    :repeat(_, count) => :repeat(count)
    :alternation(_, _, count) => {
      pass_length = children[0].length()
      period = pass_length.add(children[1].length())
      :alternation(Alternation { count, pass_length, period })
    }
    :trim(part, kept) => {
      as_played = if @is_backward { kept.mirrored(part.natural_length) } else { kept }
      proof { on_own_clock(self) }

      :trim(as_played.at_speed(@speed()))
    }
  }
}

spec fn values(ratios: [Ratio]) -> [Rational] { ratios.map(each => each.value()) }

// Lays these lengths end to end, from 0.
fn boundaries(lengths: [Ratio]) -> List<Ratio> {
  claim if every length in lengths { length.top() >= 0 } { span.is_rising(result) }
  claim are_end_to_end(result, values(lengths))
  claim result[lengths.size].value() == total(values(lengths))

  var times: List<Ratio> = [Ratio(0)]
  for at, length in lengths {
    invariant times.size == at + 1 and times[0].top() == 0
    invariant times[at].value() == total(values(lengths)[..at])

    times.push(times[at].add(length))
  }

  times
}
