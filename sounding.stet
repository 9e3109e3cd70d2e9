// Works out when each part of a parallel group *sounds*: from the start of its first event to the
// end of its last, without the gaps on either side.

import ./layout { Node }
import ./ratio { Ratio }
import ./span { Positions, Span }

// A trim may cut into a gap, so it's followed this many levels down, to see where the events that
// it keeps begin and end. Any deeper gap counts as sound, which only makes a question slower. With
// no limit, resolving trims within trims would take the square of their depth, or worse.
const cut_depth = 8

// For each node, the span that has all its events, counting from its start. It's none if the node
// has no events.
pub type Sounding<T: Owned + Copy> { nodes: [Node<T>], spans: List<Span?> }

pub fn Sounding.new(nodes: [Node<T>]) -> Sounding<T> {
  is_needed = inside_groups(nodes)
  var sounding = Sounding { nodes, spans: List.filled(nodes.size, none) }

  // A node's children come after it.
  for id in reverse 0..nodes.size {
    sounding.spans[id] = if is_needed[id] {
      sounding.within(id, nodes[id].extent(Ratio(0)), cut_depth)
    } else {
      Span.closed(Ratio(0), nodes[id].length)
    }
  }

  sounding
}

// Whether a node is a parallel group with a choice of parts, which a fit isn't.
pub fn is_group<T: Owned + Copy>(node: Node<T>) -> Bool {
  node.kind is :parallel and node.child_count > 1
}

// Says of each node whether it's somewhere inside a group.
fn inside_groups<T: Owned + Copy>(nodes: [Node<T>]) -> List<Bool> {
  var is_inside = List.filled(nodes.size, false)
  for id, node in nodes {
    if not is_inside[id] and not is_group(node) { continue }
    for child in node.first_child..node.first_child + node.child_count { is_inside[child] = true }
  }

  is_inside
}

// Returns when one of a node's turns sounds, counting from the node's start.
pub fn Sounding.of_turn(self, id: Int, turn: Int) -> Span? {
  (child, offset) = layout.place_of_turn(@nodes, id, turn)
  (try @spans[child]).shifted(offset)
}

// The same, but only for what's within `clip`. If that cuts the turn, it looks `depth` levels in.
// allow(may-not-terminate): `depth` falls with each level, from `cut_depth`.
fn Sounding.turn_within(self, id: Int, turn: Int, clip: Span, depth: Int) -> Span? {
  whole = try @of_turn(id, turn)
  if clip.covers(whole) { return whole }

  kept = whole.intersection(clip)
  if kept.is_empty() { return none }
  if depth == 0 { return kept }

  (child, offset) = layout.place_of_turn(@nodes, id, turn)
  (try @within(child, kept.shifted(offset.neg()), depth - 1)).shifted(offset)
}

// Returns when a node sounds within `clip`, given when the nodes below it do.
fn Sounding.within(self, id: Int, clip: Span, depth: Int) -> Span? {
  if clip.is_empty() { return none }

  node = @nodes[id]
  match node.kind {
    :leaf(_) => {
      kept = Span.of_event(Ratio(0), node.length).intersection(clip)
      if kept.is_empty() { none } else { kept }
    }
    :gap => none
    :sequence(boundaries) => @in_turn(id, clip.parts_touched(boundaries), clip, depth)
    :parallel | :trim(_) => @together(id, clip, depth)
    :repeat(count) => {
      // There may be billions of silent passes.
      if @spans[node.first_child] is none { return none }
      @in_turn(id, clip.passes_touched(@nodes[node.first_child].length, count), clip, depth)
    }
  }
}

// Of turns that follow one another, only the first and the last that sound matter.
fn Sounding.in_turn(self, id: Int, turns: Positions, clip: Span, depth: Int) -> Span? {
  for early in turns.start..turns.stop {
    first = @turn_within(id, early, clip, depth) else continue
    for late in reverse early + 1..turns.stop {
      if @turn_within(id, late, clip, depth) is some(last) { return first.hull(last) }
    }

    return first
  }

  none
}

fn Sounding.together(self, id: Int, clip: Span, depth: Int) -> Span? {
  var all: Span? = none
  for turn in 0..@nodes[id].child_count {
    one = @turn_within(id, turn, clip, depth) else continue
    all = if all is some(earlier) { earlier.hull(one) } else { one }
  }

  all
}
