// Works out when each part of a parallel group *sounds*: from the start of its first event to the
// end of its last, without the gaps on either side.

part proofs/sounding

import ./layout { Node, is_laid_out }
import ./ratio { Ratio }
import ./rational { Rational, integer }
import ./span { Position, Positions, Span }
import ./span_index { SpanIndex }
import ./span_value { PointValue, SpanValue }
import ./unrolling { VisitValue, caught, sounds, turn_sounds }

// A trim may cut into a gap, so it's followed this many levels down, to see where the events that
// it keeps begin and end. Any deeper gap counts as sound, which only makes a question slower. Each
// trim on the way halves what's left, or resolving trims within trims would take the square of
// their depth, and more if they cut repeats.
pub const cut_depth = 64

// Up to this many parts side by side are quicker to look at one by one than to index.
const scan_width = 16

// For the node of each wide group, an index of when its turns sound, counting from its start.
pub type Indexes = Map<Int, SpanIndex>

pub spec fn are_indexes<T: Owned + Copy>(nodes: [Node<T>], indexes: Indexes) -> Bool {
  opaque

  every id, index in indexes { is_index_of(nodes, id, index) }
}

// Whether the index has only this node's turns, and each wherever it sounds.
pub spec fn is_index_of<T: Owned + Copy>(nodes: [Node<T>], id: Int, index: SpanIndex) -> Bool {
  opaque

  0 <= id < nodes.size
    and (every entry in index.entries { 0 <= entry.position < nodes[id].turn_count() })
    and every turn in 0..nodes[id].turn_count() {
      every point: PointValue {
        if turn_sounds(nodes, id, turn, point) {
          any entry in index.entries { entry.position == turn and entry.span.value().has(point) }
        }
      }
    }
}

pub fn index_groups<T: Owned + Copy>(nodes: [Node<T>]) -> Indexes {
  proved require is_laid_out(nodes)
  claim are_indexes(nodes, result)

  var indexes = Indexes()
  groups = wide_groups(nodes)
  if groups.is_empty() { return indexes }

  sounding = Sounding(nodes, groups)
  for id in groups { indexes[id] = sounding.index(id) }

  indexes
}

// Finds the parallel groups that are too wide to scan. The parts of the groups inside one count
// too, or a tree of small groups would be scanned in full.
fn wide_groups<T: Owned + Copy>(nodes: [Node<T>]) -> List<Int> {
  claim every id in result { 0 <= id < nodes.size and nodes[id].kind is :parallel }

  var groups = List<Int>(), widths = List.filled(nodes.size, 1)
  for id, node in reverse nodes {
    inside = widths[node.first_child..node.first_child + node.child_count]
    is_group = node.kind is :parallel and node.child_count > 1
    widths[id] = if is_group { inside.sum() } else { inside.max() else 1 }
    if is_group and widths[id] > scan_width { groups.push(id) }
  }

  groups
}

// For each node, a span that has all its events, counting from its start. A node that's known to
// have no events has none.
type Sounding<T: Owned + Copy> { nodes: [Node<T>], spans: List<Span?> }

// It only looks into the nodes that are inside `groups`. The others get their whole length.
fn Sounding.new(nodes: [Node<T>], groups: [Int]) -> Sounding<T> {
  proved require is_laid_out(nodes)
  claim identical(result.nodes, nodes) and result.is_right_from(0)

  is_needed = nodes_inside(nodes, groups)
  var sounding = Sounding { nodes, spans: List.filled(nodes.size, none) }

  // A node's children come after it.
  for id in reverse 0..nodes.size {
    invariant identical(sounding.nodes, nodes) and sounding.is_right_from(id)

    proof within_its_length(nodes, id)
    span: Span? = if is_needed[id] {
      sounding.within(id, nodes[id].extent(Ratio(0)), cut_depth)
    } else {
      Span.closed(Ratio(0), nodes[id].length)
    }

    proof if is_needed[id] { extent_is_enough(nodes, id, span) }
    sounding.spans[id] = span
  }

  sounding
}

// Says of each node whether it's one of `groups`, or is somewhere inside one.
fn nodes_inside<T: Owned + Copy>(nodes: [Node<T>], groups: [Int]) -> List<Bool> {
  var is_inside = List.filled(nodes.size, false)
  for id in groups { is_inside[id] = true }
  for id, node in nodes {
    if not is_inside[id] { continue }
    for child in node.first_child..node.first_child + node.child_count { is_inside[child] = true }
  }

  is_inside
}

fn Sounding.index(self, id: Int) -> SpanIndex {
  proved require 0 <= id < @nodes.size, @is_right_from(id + 1), @nodes[id].kind is :parallel
  claim is_index_of(@nodes, id, result)

  spans = List.filled_by(@nodes[id].child_count, turn => @of_turn(id, turn))
  prove every turn, span in spans { has_turn(@nodes, id, turn, span) }
  SpanIndex(spans)
}

// Returns when one of a node's turns sounds, counting from the node's start.
fn Sounding.of_turn(self, id: Int, turn: Position) -> Span? {
  proved require 0 <= id < @nodes.size, @is_right_from(id + 1), 0 <= turn < @nodes[id].turn_count()
  claim has_turn(@nodes, id, turn, result) and is_inside(result, time_of_turn(@nodes, id, turn))

  proof layout.turns_fit(@nodes, id, turn)
  (child, offset) = layout.place_of_turn(@nodes, id, turn)
  proof moving_to_the_parent(@nodes, id, turn, @spans[child])
  (try @spans[child]).shifted(offset)
}

// The same, but only for what's within `clip`. If that cuts the turn, it looks `depth` levels in.
// allow(may-not-terminate): `depth` falls with each level, from `cut_depth`.
fn Sounding.turn_within(self, id: Int, turn: Position, clip: Span, depth: Int) -> Span? {
  proved require 0 <= id < @nodes.size, @is_right_from(id + 1), 0 <= turn < @nodes[id].turn_count()
  claim has_turn_within(@nodes, id, turn, clip.value(), result)
  claim is_inside(result, clip.value()) and is_inside(result, time_of_turn(@nodes, id, turn))

  whole = try @of_turn(id, turn)
  proof cutting_a_turn(@nodes, id, turn, whole, clip.value())
  if clip.covers(whole) { return whole }

  kept = whole.intersection(clip)
  if kept.is_empty() { return none }
  if depth == 0 { return kept }

  proof layout.turns_fit(@nodes, id, turn)
  (child, offset) = layout.place_of_turn(@nodes, id, turn)
  proof moving_to_the_child(@nodes, id, turn, kept.value())
  depth_left = if @nodes[child].kind is :trim(_) { depth / 2 } else { depth - 1 }
  inner = @within(child, kept.shifted(offset.neg()), depth_left)
  proof moving_back(@nodes, id, turn, kept.value(), inner)
  (try inner).shifted(offset)
}

// Returns when a node sounds within `clip`, given when the nodes below it do.
fn Sounding.within(self, id: Int, clip: Span, depth: Int) -> Span? {
  proved require 0 <= id < @nodes.size, @is_right_from(id + 1)
  proved require time_of(@nodes, id).covers(clip.value())
  claim has_node_within(@nodes, id, clip.value(), result) and is_inside(result, clip.value())

  proof simple_nodes(@nodes, id, clip.value())
  if clip.is_empty() { return none }

  proof layout.node_fits(@nodes, id)
  proof touching_turns(@nodes, id, clip.value())
  node = @nodes[id]
  match node.kind {
    :leaf(_) => {
      kept = Span.of_event(Ratio(0), node.length).intersection(clip)
      if kept.is_empty() { none } else { kept }
    }
    :gap => none
    :sequence(boundaries) => @in_turn(id, clip.parts_touched(boundaries), clip, depth)
    :parallel | :trim(_) => @together(id, clip, depth)
    :repeat(count) => {
      // There may be billions of silent passes.
      if @spans[node.first_child] is none {
        proof silent_passes(@nodes, id, clip.value())
        return none
      }

      @in_turn(id, clip.passes_touched(@nodes[node.first_child].length, count), clip, depth)
    }
    :alternation(turns) => {
      if @spans[node.first_child] is none and @spans[node.first_child + 1] is none {
        proof silent_passes_and_breaks(@nodes, id, clip.value())
        return none
      }

      @in_turn(id, turns.turns_near(clip), clip, depth)
    }
  }
}

// Of turns that follow one another, only the first and the last that sound matter.
fn Sounding.in_turn(self, id: Int, turns: Positions, clip: Span, depth: Int) -> Span? {
  proved require 0 <= id < @nodes.size, @is_right_from(id + 1)
  proved require @nodes[id].kind is :sequence(_) | :repeat(_) | :alternation(_)
  proved require 0 <= turns.start, turns.stop <= @nodes[id].turn_count()
  proved require every turn in 0..@nodes[id].turn_count() {
    turns.has(turn) or not touches_turn(@nodes, id, turn, clip.value())
  }

  claim has_node_within(@nodes, id, clip.value(), result) and is_inside(result, clip.value())

  prove every turn in 0..@nodes[id].turn_count() {
    turns.has(turn) or has_turn_within(@nodes, id, turn, clip.value(), none)
  } by {
    untouched_turn_is_silent(@nodes, id, turn, clip.value())
  }

  for early in turns.start..turns.stop {
    first = @turn_within(id, early, clip, depth) else continue
    for late in reverse early + 1..turns.stop {
      last = @turn_within(id, late, clip, depth) else continue
      both = first.hull(last)
      proof ends_decide(@nodes, id, clip.value(), early, first, late, last, both)
      return both
    }

    proof ends_decide(@nodes, id, clip.value(), early, first, early, first, first)
    return first
  }

  proof turns_decide(@nodes, id, clip.value(), none)
  none
}

fn Sounding.together(self, id: Int, clip: Span, depth: Int) -> Span? {
  proved require 0 <= id < @nodes.size, @is_right_from(id + 1)
  proved require @nodes[id].kind is :parallel | :trim(_)
  claim has_node_within(@nodes, id, clip.value(), result) and is_inside(result, clip.value())

  var all: Span? = none
  for turn in 0..@nodes[id].child_count {
    one = @turn_within(id, turn, clip, depth)
    spec (earlier, added) = (all, one)
    if one is some(span) {
      all = if all is some(others) { others.hull(span) } else { span }
    }

    proof adding_a_turn(@nodes, id, turn, clip.value(), earlier, added, all)
  }

  proof turns_decide(@nodes, id, clip.value(), all)
  all
}
