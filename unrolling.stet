// What a search has to find, worked out the slow way: by taking every turn of every node. This file
// is only here for claims.

part proofs/unrolling

import ./event { EventValue, Pass }
import ./layout { Leaf, Node, is_laid_out }
import ./rational { Rational, integer }
import ./span_value { PointValue, SpanValue }

// One playing of a node, of which the trims around it leave what's `visible`.
pub spec data Playing { id: Int, start: Rational, visible: SpanValue, passes: List<Pass> }

pub spec fn playing<T: Owned + Copy>(
  nodes: [Node<T>],
  id: Int,
  start: Rational,
  clip: SpanValue,
  passes: [Pass],
) -> Playing {
  require 0 <= id < nodes.size

  Playing { id, start, visible: clip.intersection(nodes[id].extent_at(start)), passes }
}

// All the time from a timeline's start to its end.
pub spec fn all_time<T: Owned + Copy>(nodes: [Node<T>]) -> SpanValue {
  require nodes.size > 0

  SpanValue.closed(integer(0), nodes[layout.root].length.value())
}

pub spec fn Playing.is_in<T: Owned + Copy>(self, nodes: [Node<T>]) -> Bool {
  0 <= @id < nodes.size and nodes[@id].extent_at(@start).covers(@visible)
}

// The playing of the child whose turn it is.
pub spec fn Playing.inner<T: Owned + Copy>(self, nodes: [Node<T>], turn: Int) -> Playing {
  opaque

  require is_laid_out(nodes), 0 <= @id < nodes.size, 0 <= turn < nodes[@id].turn_count()
  claim result.id > @id and result.is_in(nodes) and @visible.covers(result.visible)

  node = nodes[@id]
  layout.turns_fit(nodes, @id, turn)
  start = @start.plus(node.offset_of_turn(nodes[node.child_of_turn(turn)], turn))
  playing(nodes, node.child_of_turn(turn), start, @visible, @passes + passes_of_turn(node, turn))
}

pub spec fn passes_of_turn<T: Owned + Copy>(node: Node<T>, turn: Int) -> [Pass] {
  require 0 <= turn < node.turn_count()

  written = if node.is_backward { node.turn_count() - 1 - turn } else { turn }
  match node.kind {
    :repeat(count) => [Pass { index: written, count }]
    :alternation(turns) => [Pass { index: written / 2, count: turns.count }]
    else => []
  }
}

// The events of a playing that `window` catches, from its `turn`th turn on.
pub spec fn caught<T: Owned + Copy>(
  nodes: [Node<T>],
  window: SpanValue,
  playing: Playing,
  turn: Int,
) -> [EventValue<T>] {
  opaque

  require is_laid_out(nodes), 0 <= playing.id < nodes.size, turn >= 0
  decreases (nodes.size - playing.id, max(nodes[playing.id].turn_count() - turn, 0))

  node = nodes[playing.id]
  if node.kind is :leaf(leaf) { return leaf_events(leaf, window, playing) }
  if turn >= node.turn_count() { return [] }
  caught(nodes, window, playing.inner(nodes, turn), 0) + caught(nodes, window, playing, turn + 1)
}

// The same, for a whole timeline.
pub spec fn all_caught<T: Owned + Copy>(nodes: [Node<T>], window: SpanValue) -> [EventValue<T>] {
  require is_laid_out(nodes), nodes.size > 0

  caught(nodes, window, playing(nodes, layout.root, integer(0), all_time(nodes), []), 0)
}

pub spec fn leaf_events<T: Owned + Copy>(
  leaf: Leaf<T>,
  window: SpanValue,
  playing: Playing,
) -> [EventValue<T>] {
  (start, end) = (playing.visible.first.time, playing.visible.last.time)
  if not is_played(leaf, playing.visible) or not window.catches(start, end) { return [] }

  [
    EventValue {
      payload: leaf.payload,
      start,
      end,
      local_start: leaf.local_time_at(start.minus(playing.start)),
      local_end: leaf.local_time_at(end.minus(playing.start)),
      duration: leaf.duration.value(),
      passes: playing.passes,
    },
  ]
}

// A leaf that's trimmed to an instant isn't played, unless it was a marker all along.
pub spec fn is_played<T: Owned + Copy>(leaf: Leaf<T>, visible: SpanValue) -> Bool {
  not visible.is_empty() and (visible.first.time != visible.last.time or leaf.duration.top() <= 0)
}

// Whether some event of a node takes up a point, counting from the node's start.
pub spec fn sounds<T: Owned + Copy>(nodes: [Node<T>], id: Int, point: PointValue) -> Bool {
  opaque

  decreases (max(nodes.size - id, 0), 1)

  if not (0 <= id < nodes.size and nodes[id].extent_at(integer(0)).has(point)) { return false }
  if nodes[id].kind is :leaf(_) {
    return SpanValue.of_event(integer(0), nodes[id].length.value()).has(point)
  }

  any turn in 0..nodes[id].turn_count() { turn_sounds(nodes, id, turn, point) }
}

// The same, for the events of one of its turns.
pub spec fn turn_sounds<T: Owned + Copy>(
  nodes: [Node<T>],
  id: Int,
  turn: Int,
  point: PointValue,
) -> Bool {
  opaque

  require 0 <= id < nodes.size
  decreases (max(nodes.size - id, 0), 0)

  child = nodes[id].child_of_turn(turn)
  id < child < nodes.size
    and sounds(nodes, child, point.shifted(nodes[id].offset_of_turn(nodes[child], turn).negated()))
}
