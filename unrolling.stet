// What a search has to find, worked out the slow way: by taking every turn of every node. This file
// is only here for claims.

part proofs/unrolling

import ./event { EventValue, Pass }
import ./layout { Leaf, Node, is_laid_out }
import ./rational { Rational, integer }
import ./span_value { PointValue, SpanValue }

// A *visit* is one time that a node plays, of which the trims around it leave what's `visible`.
// This is a search's Visit as claims see it.
pub spec data VisitValue { id: Int, start: Rational, visible: SpanValue, passes: List<Pass> }

pub spec fn visit_to<T: Owned + Copy>(
  nodes: [Node<T>],
  id: Int,
  start: Rational,
  clip: SpanValue,
  passes: [Pass],
) -> VisitValue {
  require 0 <= id < nodes.size

  VisitValue { id, start, visible: clip.intersection(nodes[id].extent_at(start)), passes }
}

// All the time from a timeline's start to its end.
pub spec fn all_time<T: Owned + Copy>(nodes: [Node<T>]) -> SpanValue {
  require nodes.size > 0

  SpanValue.closed(integer(0), nodes[layout.root].length.value())
}

pub spec fn VisitValue.is_in<T: Owned + Copy>(self, nodes: [Node<T>]) -> Bool {
  0 <= @id < nodes.size and nodes[@id].extent_at(@start).covers(@visible)
}

// The visit to the child whose turn it is.
pub spec fn VisitValue.inner<T: Owned + Copy>(self, nodes: [Node<T>], turn: Int) -> VisitValue {
  opaque

  require is_laid_out(nodes), 0 <= @id < nodes.size, 0 <= turn < nodes[@id].turn_count()
  claim result.id > @id and result.is_in(nodes) and @visible.covers(result.visible)

  node = nodes[@id]
  layout.turns_fit(nodes, @id, turn)
  start = @start.plus(node.offset_of_turn(nodes[node.child_of_turn(turn)], turn))
  visit_to(nodes, node.child_of_turn(turn), start, @visible, @passes + passes_of_turn(node, turn))
}

pub spec fn passes_of_turn<T: Owned + Copy>(node: Node<T>, turn: Int) -> [Pass] {
  require 0 <= turn < node.turn_count()

  written = if node.is_backward { node.turn_count() - 1 - turn } else { turn }
  match node.kind {
    :repeat(count) => [Pass { index: written, count }]
    :alternation(turns) => [Pass { index: written / 2, count: turns.count }]
    else => []
  }
}

// The events of a visit that `window` catches, from its `turn`th turn on.
pub spec fn caught<T: Owned + Copy>(
  nodes: [Node<T>],
  window: SpanValue,
  visit: VisitValue,
  turn: Int,
) -> [EventValue<T>] {
  opaque

  require is_laid_out(nodes), 0 <= visit.id < nodes.size, turn >= 0
  decreases (nodes.size - visit.id, max(nodes[visit.id].turn_count() - turn, 0))

  node = nodes[visit.id]
  if node.kind is :leaf(leaf) { return leaf_events(leaf, window, visit) }
  if turn >= node.turn_count() { return [] }
  caught(nodes, window, visit.inner(nodes, turn), 0) + caught(nodes, window, visit, turn + 1)
}

// The same, for a whole timeline.
pub spec fn all_caught<T: Owned + Copy>(nodes: [Node<T>], window: SpanValue) -> [EventValue<T>] {
  require is_laid_out(nodes), nodes.size > 0

  caught(nodes, window, visit_to(nodes, layout.root, integer(0), all_time(nodes), []), 0)
}

pub spec fn leaf_events<T: Owned + Copy>(
  leaf: Leaf<T>,
  window: SpanValue,
  visit: VisitValue,
) -> [EventValue<T>] {
  (start, end) = (visit.visible.first.time, visit.visible.last.time)
  if not is_played(leaf, visit.visible) or not window.catches(start, end) { return [] }

  [
    EventValue {
      payload: leaf.payload,
      start,
      end,
      local_start: leaf.local_time_at(start.minus(visit.start)),
      local_end: leaf.local_time_at(end.minus(visit.start)),
      duration: leaf.duration.value(),
      passes: visit.passes,
    },
  ]
}

// A leaf that's trimmed to an instant isn't played, unless it was a marker all along.
pub spec fn is_played<T: Owned + Copy>(leaf: Leaf<T>, visible: SpanValue) -> Bool {
  not visible.is_empty() and (visible.first.time != visible.last.time or leaf.duration.top() <= 0)
}

// Whether some event of a node takes up a point, counting from the node's start.
pub spec fn sounds<T: Owned + Copy>(nodes: [Node<T>], id: Int, point: PointValue) -> Bool {
  opaque

  decreases (max(nodes.size - id, 0), 1)

  if not (0 <= id < nodes.size and nodes[id].extent_at(integer(0)).has(point)) { return false }
  if nodes[id].kind is :leaf(_) {
    return SpanValue.of_event(integer(0), nodes[id].length.value()).has(point)
  }

  any turn in 0..nodes[id].turn_count() { turn_sounds(nodes, id, turn, point) }
}

// The same, for the events of one of its turns.
pub spec fn turn_sounds<T: Owned + Copy>(
  nodes: [Node<T>],
  id: Int,
  turn: Int,
  point: PointValue,
) -> Bool {
  opaque

  require 0 <= id < nodes.size
  decreases (max(nodes.size - id, 0), 0)

  child = nodes[id].child_of_turn(turn)
  id < child < nodes.size
    and sounds(nodes, child, point.shifted(nodes[id].offset_of_turn(nodes[child], turn).negated()))
}
