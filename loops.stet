// Flattens an outline until only its repeats are left. In one pass of a repeat, each section has a
// fixed place, whatever groups and trims are around it.

import ./alternation { Alternation }
import ./event { Pass }
import ./layout { Node }
import ./ratio { Ratio }
import ./span { Span }

// Loops refer to each other by their positions in one list, where each is followed by those inside
// it. The first is the whole timeline, which has one pass.
pub const whole = 0

// A repeat with a break is three loops. The `alternation` has one pass, which holds only the other
// two: a loop of the repeat's `passes`, and staggered with it, one of its `breaks`.
pub type Role = repeat | alternation | passes | breaks

// One repeat. Its times count from the start of a pass of the loop around it.
pub data Loop {
  role: Role = :repeat,
  start: Ratio,
  visible: Span,  // As much of it as the trims within that pass leave.
  pass_length: Ratio,
  period: Ratio,  // From the start of one pass to the start of the next.
  count: Int,
  is_backward: Bool,

  // The loops that are directly inside it.
  inner: List<Int> = [],

  // These add up over this loop and those around it, so a difference takes in any number of levels.
  // They're the starts of the first and last passes, before trims, and how many loops are trimmed.
  first_passes: Ratio = Ratio(0),
  last_passes: Ratio = Ratio(0),
  cuts: Int = 0,
}

// A leaf of the outline. Its times count from the start of a pass of its loop.
pub data Section {
  id: Int,
  loop_id: Int,
  start: Ratio,
  span: Span,  // The time that it takes up, after the trims within that pass.

  // The innermost loop that has both this and the section of the same name before it.
  shared_loop: Int,
}

// The sections of each name are in order of play. Those that a pass never plays are left out.
pub data Flattened { loops: List<Loop>, sections: Map<Text, List<Section>> }

// A node that's yet to be flattened. `depth` is how many loops it's in. A repeat with a break waits
// once for each of its loops, and `role` says which.
data Waiting { id: Int, start: Ratio, clip: Span, depth: Size, role: Role = :alternation }

// The whole of a node, as a pass of the loop that's `depth` deep.
fn pass_of(nodes: [Node<Text>], id: Int, depth: Size) -> Waiting {
  Waiting { id, start: Ratio(0), clip: Span.closed(Ratio(0), nodes[id].length), depth }
}

pub fn flatten(nodes: [Node<Text>]) -> Flattened {
  length = nodes[layout.root].length
  timeline = Loop.once(Ratio(0), Span.closed(Ratio(0), length), length)
  var flat = Flattened { loops: [timeline], sections: Map() }
  var around: List<Int> = [whole]
  var stack: List<Waiting> = [pass_of(nodes, layout.root, depth: 1)]
  while stack.pop() is some(Waiting { id, start, clip, depth, role }) {
    node = nodes[id]
    visible = clip.intersection(node.extent(start))
    if visible.is_empty() { continue }

    around.truncate(depth)
    match node.kind {
      :gap | :repeat(0) | :alternation(Alternation { count: 0, .. }) => {}
      :leaf(leaf) => {
        if leaf.is_trimmed_away(visible) { continue }
        flat.add_section(leaf.payload, id, start, visible, around)
      }
      :repeat(count) => {
        period = nodes[node.first_child].length
        repeat = Loop { ..Loop.once(start, visible, period), count, is_backward: node.is_backward }
        around.push(flat.add_loop(repeat, outer: around[depth - 1]))
        stack.push(pass_of(nodes, node.first_child, depth + 1))
      }
      :alternation(turns) if role is :alternation => {
        both = Loop { ..Loop.once(start, visible, node.length), role }
        around.push(flat.add_loop(both, outer: around[depth - 1]))
        if turns.count > 1 {
          stack.push(Waiting { ..pass_of(nodes, id, depth + 1), role: :breaks })
        }

        stack.push(Waiting { ..pass_of(nodes, id, depth + 1), role: :passes })
      }
      :alternation(turns) => {
        first_turn = if role is :passes { 0 } else { 1 }
        (child, offset) = layout.place_of_turn(nodes, id, first_turn)
        staggered = Loop {
          role,
          start: offset,
          visible: Span.closed(offset, node.length.sub(offset)),
          pass_length: nodes[child].length,
          period: turns.period,
          count: turns.count - first_turn,
          is_backward: node.is_backward,
        }

        around.push(flat.add_loop(staggered, outer: around[depth - 1]))
        stack.push(pass_of(nodes, child, depth + 1))
      }
      :sequence(_) | :parallel | :trim(_) => {
        for turn in reverse 0..node.child_count {
          (child, offset) = layout.place_of_turn(nodes, id, turn)
          stack.push(Waiting { id: child, start: start.add(offset), clip: visible, depth })
        }
      }
    }
  }

  flat
}

fn Loop.once(start: Ratio, visible: Span, length: Ratio) -> Loop {
  Loop { start, visible, pass_length: length, period: length, count: 1, is_backward: false }
}

fn Flattened.add_loop(edit self, take repeat: Loop, outer: Int) -> Int {
  (id, above) = (@loops.size, @loops[outer])
  last_pass = repeat.start.add(repeat.period.mul(Ratio(repeat.count - 1)))
  is_cut = not repeat.visible.covers(Span.closed(repeat.start, last_pass.add(repeat.pass_length)))
  repeat.first_passes = above.first_passes.add(repeat.start)
  repeat.last_passes = above.last_passes.add(last_pass)
  repeat.cuts = above.cuts + if is_cut { 1 } else { 0 }
  @loops.push(repeat)
  @loops[outer].inner.push(id)
  id
}

// `around` has the loops that it's in, from the outermost inward.
fn Flattened.add_section(
  edit self,
  name: Str,
  id: Int,
  start: Ratio,
  visible: Span,
  around: [Int],
) {
  edit namesakes = @sections.get_or_insert(name, [])
  loop_id = around[around.size - 1]
  namesakes.push(Section {
    id,
    loop_id,
    start,
    span: Span.of_event(visible.first.time, visible.last.time),
    shared_loop: last_until(around, namesakes.last()?.loop_id else loop_id),
  })
}

// Returns what a playing in this loop's `turn`th pass has for it among its `passes`, if anything.
pub fn Loop.pass_of_turn(self, turn: Int) -> Pass? {
  index = if @is_backward { @count - 1 - turn } else { turn }
  match @role {
    :repeat | :passes => Pass { index, count: @count }
    :breaks => Pass { index, count: @count + 1 }
    :alternation => none
  }
}

pub fn Loop.whole_pass(self) -> Span { Span.closed(Ratio(0), @pass_length) }

// Returns what's seen of this within a clip of the pass around it, counting from its own start.
pub fn Loop.seen_within(self, clip: Span) -> Span {
  clip.intersection(@visible).shifted(@start.neg())
}

// Returns the loop that's directly inside this one, and is `target` or has it inside.
pub fn Loop.toward(self, target: Int) -> Int { last_until(@inner, target) }

fn last_until(ids: [Int], limit: Int) -> Int { ids[ids.partition_point(id => id <= limit) - 1] }
