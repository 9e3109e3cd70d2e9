// Turns a tree of Parts into Nodes, whose lengths and offsets are all on the timeline's clock.
//
// A tree that's built by a loop can be as deep as it is long, so nothing here recurses.

import ./ratio { Ratio }
import ./span { Span }
import ./timelines { Part }

// Nodes refer to each other by their positions in one list, which starts with the root.
pub const root = 0

pub data Node<T: Owned + Copy> {
  kind: Kind<T>,
  length: Ratio,
  is_backward: Bool,

  // Its children are next to each other in the list, in the order in which they were written.
  first_child: Int,
  child_count: Int,
}

pub type Kind<T: Owned + Copy> =
  | leaf(Leaf<T>)
  | gap
  | sequence(List<Ratio>)  // Where in the node each turn starts, and then where the last ends.
  | parallel
  | repeat(Int)
  | trim(Span)  // What's kept, counting from the child's start.

// `rate` is how fast the leaf's own clock runs against the timeline's. In reverse it's negative.
pub data Leaf<T: Owned + Copy> { payload: T, duration: Ratio, rate: Ratio }

// Returns what the leaf's own clock shows, `elapsed` after its node starts.
pub fn Leaf.local_time(self, elapsed: Ratio) -> Ratio {
  moved = elapsed.mul(@rate)
  if @rate.sign() < 0 { @duration.add(moved) } else { moved }
}

// Returns where this node's events can be, if it starts at `start`.
pub fn Node.extent(self, start: Ratio) -> Span {
  if @kind is :trim(kept) { return kept.shifted(start.sub(kept.first.time)) }
  Span.closed(start, start.add(@length))
}

pub fn Node.child(self, position: Int) -> Int? {
  if 0 <= position < @child_count { @first_child + position } else { none }
}

// Returns which child plays in a node's `turn`th turn, and how long after the node it starts.
pub fn place_of_turn<T: Owned + Copy>(nodes: [Node<T>], id: Int, turn: Int) -> (Int, Ratio) {
  node = nodes[id]
  match node.kind {
    :leaf(_) | :gap => panic("a node without children has no turns")
    :sequence(times) => {
      position = if node.is_backward { node.child_count - 1 - turn } else { turn }
      (node.first_child + position, times[turn])
    }
    :parallel => {
      child = node.first_child + turn
      (child, if node.is_backward { node.length.sub(nodes[child].length) } else { Ratio(0) })
    }
    :repeat(_) => (node.first_child, nodes[node.first_child].length.mul(Ratio(turn)))
    :trim(kept) => (node.first_child, kept.first.time.neg())
  }
}

// A part, together with all that its ancestors decide about it.
type Placed<T: Owned + Copy> {
  part: Part<T>,
  outer_speed: Ratio,
  is_backward: Bool,

  // The spare time for each unit of weight. A speed scales times and weights alike, so this is the
  // same on every clock.
  stretch: Ratio,
}

pub fn lay_out<T: Owned + Copy>(whole: Part<T>) -> List<Node<T>> {
  var nodes = List<Node<T>>(), waiting = Deque<Placed<T>>()
  waiting.push_back(Placed {
    part: whole,
    outer_speed: Ratio(1),
    is_backward: whole.is_reversed,
    stretch: Ratio(0),
  })

  while waiting.pop_front() is some(placed) {
    children = placed.children()
    nodes.push(Node {
      kind: placed.kind(children),
      length: placed.length(),
      is_backward: placed.is_backward,
      first_child: nodes.size + 1 + waiting.size,
      child_count: children.size,
    })

    for child in take children { waiting.push_back(child) }
  }

  nodes
}

fn Placed.length(self) -> Ratio {
  @part.natural_length.add(@stretch.mul(@part.weight)).div(@outer_speed)
}

fn Placed.speed(self) -> Ratio { @outer_speed.mul(@part.speed) }

fn Placed.child(self, part: Part<T>, stretch: Ratio) -> Placed<T> {
  Placed { part, outer_speed: @speed(), is_backward: @is_backward != part.is_reversed, stretch }
}

fn Placed.children(self) -> List<Placed<T>> {
  match @part.shape {
    :leaf(_, _) | :gap => []
    :sequence(parts) => parts.map(part => @child(part, @stretch))
    :parallel(parts) => {
      available = @length().mul(@speed())
      parts.map(part => @child(part, stretch_to_fill(part, available)))
    }
    :repeat(part, 0) | :trim(part, _) => [@child(part, Ratio(0))]
    :repeat(part, _) => [@child(part, @stretch)]
  }
}

fn stretch_to_fill<T: Owned + Copy>(part: Part<T>, available: Ratio) -> Ratio {
  if part.weight.sign() == 0 { return Ratio(0) }
  available.sub(part.natural_length).div(part.weight)
}

fn Placed.kind(self, children: [Placed<T>]) -> Kind<T> {
  match @part.shape {
    :leaf(payload, duration) => {
      rate = if @is_backward { @speed().neg() } else { @speed() }
      :leaf(Leaf { payload, duration, rate })
    }
    :gap => :gap
    :sequence(_) => {
      lengths = children.map(child => child.length())
      :sequence(boundaries(if @is_backward { lengths.reversed() } else { lengths }))
    }
    :parallel(_) => :parallel
    :repeat(_, count) => :repeat(count)
    :trim(part, kept) => {
      as_played = if @is_backward { kept.mirrored(part.natural_length) } else { kept }
      :trim(as_played.at_speed(@speed()))
    }
  }
}

// Lays these lengths end to end, from 0.
fn boundaries(lengths: [Ratio]) -> List<Ratio> {
  claim result.size == lengths.size + 1 and result[0].top() == 0
  claim every at, length in lengths { result[at + 1].is_sum_of(result[at], length) }
  claim if every length in lengths { length.top() >= 0 } { span.is_rising(result) }

  var times: List<Ratio> = [Ratio(0)]
  for at, length in lengths {
    invariant times.size == at + 1 and times[0].top() == 0

    times.push(times[at].add(length))
  }

  times
}
