// Works out when each part of a parallel group *sounds*: from the start of its first event to the
// end of its last, without the gaps on either side.

import ./layout { Node }
import ./ratio { Ratio }
import ./span { Positions, Span }
import ./span_index { SpanIndex }

// A trim may cut into a gap, so it's followed this many levels down, to see where the events that
// it keeps begin and end. Any deeper gap counts as sound, which only makes a question slower. With
// no limit, resolving trims within trims would take the square of their depth, or worse.
const cut_depth = 8

// Up to this many parts side by side are quicker to look at one by one than to index.
const scan_width = 16

// For the node of each wide group, an index of when its turns sound, counting from its start.
pub type Indexes = Map<Int, SpanIndex>

pub fn index_groups<T: Owned + Copy>(nodes: [Node<T>]) -> Indexes {
  var indexes = Indexes()
  groups = wide_groups(nodes)
  if groups.is_empty() { return indexes }

  sounding = Sounding(nodes, groups)
  for id in groups {
    turns = List.filled_by(nodes[id].child_count, turn => sounding.of_turn(id, turn))
    indexes[id] = SpanIndex(turns)
  }

  indexes
}

// Finds the parallel groups that are too wide to scan. The parts of the groups inside one count
// too, or a tree of small groups would be scanned in full.
fn wide_groups<T: Owned + Copy>(nodes: [Node<T>]) -> List<Int> {
  var groups = List<Int>(), widths = List.filled(nodes.size, 1)
  for id, node in reverse nodes {
    inside = widths[node.first_child..node.first_child + node.child_count]
    is_group = node.kind is :parallel and node.child_count > 1
    widths[id] = if is_group { inside.sum() } else { inside.max() else 1 }
    if is_group and widths[id] > scan_width { groups.push(id) }
  }

  groups
}

// For each node, a span that has all its events, counting from its start. A node that's known to
// have no events has none.
type Sounding<T: Owned + Copy> { nodes: [Node<T>], spans: List<Span?> }

// It only looks into the nodes that are inside `groups`. The others get their whole length.
fn Sounding.new(nodes: [Node<T>], groups: [Int]) -> Sounding<T> {
  is_needed = nodes_inside(nodes, groups)
  var sounding = Sounding { nodes, spans: List.filled(nodes.size, none) }

  // A node's children come after it.
  for id in reverse 0..nodes.size {
    sounding.spans[id] = if is_needed[id] {
      sounding.within(id, nodes[id].extent(Ratio(0)), cut_depth)
    } else {
      Span.closed(Ratio(0), nodes[id].length)
    }
  }

  sounding
}

// Says of each node whether it's one of `groups`, or is somewhere inside one.
fn nodes_inside<T: Owned + Copy>(nodes: [Node<T>], groups: [Int]) -> List<Bool> {
  var is_inside = List.filled(nodes.size, false)
  for id in groups { is_inside[id] = true }
  for id, node in nodes {
    if not is_inside[id] { continue }
    for child in node.first_child..node.first_child + node.child_count { is_inside[child] = true }
  }

  is_inside
}

// Returns when one of a node's turns sounds, counting from the node's start.
fn Sounding.of_turn(self, id: Int, turn: Int) -> Span? {
  (child, offset) = layout.place_of_turn(@nodes, id, turn)
  (try @spans[child]).shifted(offset)
}

// The same, but only for what's within `clip`. If that cuts the turn, it looks `depth` levels in.
// allow(may-not-terminate): `depth` falls with each level, from `cut_depth`.
fn Sounding.turn_within(self, id: Int, turn: Int, clip: Span, depth: Int) -> Span? {
  whole = try @of_turn(id, turn)
  if clip.covers(whole) { return whole }

  kept = whole.intersection(clip)
  if kept.is_empty() { return none }
  if depth == 0 { return kept }

  (child, offset) = layout.place_of_turn(@nodes, id, turn)
  (try @within(child, kept.shifted(offset.neg()), depth - 1)).shifted(offset)
}

// Returns when a node sounds within `clip`, given when the nodes below it do.
fn Sounding.within(self, id: Int, clip: Span, depth: Int) -> Span? {
  if clip.is_empty() { return none }

  node = @nodes[id]
  match node.kind {
    :leaf(_) => {
      kept = Span.of_event(Ratio(0), node.length).intersection(clip)
      if kept.is_empty() { none } else { kept }
    }
    :gap => none
    :sequence(boundaries) => @in_turn(id, clip.parts_touched(boundaries), clip, depth)
    :parallel | :trim(_) => @together(id, clip, depth)
    :repeat(count) => {
      // There may be billions of silent passes.
      if @spans[node.first_child] is none { return none }
      @in_turn(id, clip.passes_touched(@nodes[node.first_child].length, count), clip, depth)
    }
  }
}

// Of turns that follow one another, only the first and the last that sound matter.
fn Sounding.in_turn(self, id: Int, turns: Positions, clip: Span, depth: Int) -> Span? {
  for early in turns.start..turns.stop {
    first = @turn_within(id, early, clip, depth) else continue
    for late in reverse early + 1..turns.stop {
      if @turn_within(id, late, clip, depth) is some(last) { return first.hull(last) }
    }

    return first
  }

  none
}

fn Sounding.together(self, id: Int, clip: Span, depth: Int) -> Span? {
  var all: Span? = none
  for turn in 0..@nodes[id].child_count {
    one = @turn_within(id, turn, clip, depth) else continue
    all = if all is some(earlier) { earlier.hull(one) } else { one }
  }

  all
}
