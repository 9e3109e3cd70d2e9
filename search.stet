// Finds the events in a span of time, by going down only into the nodes that the span touches.

import ./event { Event, Pass }
import ./layout { Leaf, Node }
import ./ratio { Ratio }
import ./span { Positions, Span }

// One playing of a node.
type Visit {
  id: Int,
  start: Ratio,

  // As much of the node as the trims leave, on the timeline's clock.
  visible: Span,
}

// A visit that's under way. Its *turns* are the playings of its children, in order of play.
type Frame {
  visit: Visit,
  turns_left: Positions,
  repeats_above: Size,

  // If the last turn was a whole pass of a repeat, how many events had been found before it.
  found_before_pass: Size? = none,
}

// The stack is a list, and not a recursion, so that a tree can have any depth.
type Search<T: Owned + Copy> {
  nodes: [Node<T>],
  window: Span,
  stack: List<Frame> = [],
  passes: List<Pass> = [],
  found: List<Event<T>> = [],
}

// Returns the events that `window` catches, in order of their starts.
pub fn events_in<T: Owned + Copy>(nodes: [Node<T>], window: Span) -> List<Event<T>> {
  var search = Search { nodes, window }
  search.enter(layout.root, Ratio(0), Span.closed(Ratio(0), nodes[layout.root].length))
  while search.stack.pop() is some(frame) { search.resume(frame) }

  search.found.sort_with((a, b) => a.start.compare(b.start) < 0)
  search.found
}

// Starts to visit a node, of which only what's within `clip` can be seen.
fn Search.enter(edit self, id: Int, start: Ratio, clip: Span) {
  node = @nodes[id]
  visible = clip.intersection(node.extent(start))
  wanted = visible.intersection(@window)
  if wanted.is_empty() { return }

  visit = Visit { id, start, visible }
  turns_left = match node.kind {
    :leaf(leaf) => return @offer(leaf, visit)
    :gap => return
    :sequence(boundaries) => wanted.shifted(start.neg()).parts_touched(boundaries)
    :parallel | :trim(_) => Positions { start: 0, stop: node.child_count }
    :repeat(count) =>
      wanted.shifted(start.neg()).passes_touched(@nodes[node.first_child].length, count)
  }

  @stack.push(Frame { visit, turns_left, repeats_above: @passes.size })
}

// Takes a frame's next turn, if it has one.
fn Search.resume(edit self, take frame: Frame) {
  turn = frame.turns_left.start
  if turn >= frame.turns_left.stop { return }

  // If a whole pass had no events then nor do the rest, and there may be billions of them.
  if frame.found_before_pass == @found.size { return }

  Visit { id, start, visible } = frame.visit
  (child, offset) = layout.place_of_turn(@nodes, id, turn)
  child_start = start.add(offset)
  @passes.truncate(frame.repeats_above)
  if @nodes[id].kind is :repeat(count) {
    index = if @nodes[id].is_backward { count - 1 - turn } else { turn }
    @passes.push(Pass { index, count })
    pass = Span.closed(child_start, child_start.add(@nodes[child].length))
    is_whole = visible.covers(pass) and @window.covers(pass)
    frame.found_before_pass = if is_whole { @found.size } else { none }
  }

  frame.turns_left.start += 1
  @stack.push(frame)
  @enter(child, child_start, visible)
}

// Lists a leaf's event, if the window catches it.
fn Search.offer(edit self, leaf: Leaf<T>, visit: Visit) {
  (start, end) = (visit.visible.first.time, visit.visible.last.time)
  is_trimmed_away = start == end and leaf.duration.sign() > 0
  if is_trimmed_away or not @window.catches(start, end) { return }

  @found.push(Event {
    payload: leaf.payload,
    start,
    end,
    local_start: leaf.local_time(start.sub(visit.start)),
    local_end: leaf.local_time(end.sub(visit.start)),
    duration: leaf.duration,
    passes: @passes,
  })
}
