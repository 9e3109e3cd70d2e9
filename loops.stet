// Flattens an outline until only its repeats are left. In one pass of a repeat, each section has a
// fixed place, whatever groups and trims are around it.

import ./alternation { Alternation }
import ./layout { Node }
import ./ratio { Ratio }
import ./span { Position, Span }

// Loops refer to each other by their positions in one list, where each is followed by those inside
// it. The first is the whole timeline, which has one pass.
pub const whole = 0

// A repeat with a break is three loops. The `alternation` has one pass, which holds only the other
// two: a loop of the repeat's `passes`, and staggered with it, one of its `breaks`.
pub type Role = timeline | repeat | alternation | passes | breaks

// Whether a loop's passes are turns of its node. The other loops only hold things together.
pub fn Role.takes_turns(self) -> Bool { self is :repeat | :passes | :breaks }

// Returns which turn of its node a loop's `nth` pass is.
pub fn Role.turn_of(self, nth: Int) -> Position {
  match self {
    :repeat => nth
    :passes => 2 * i128(nth)
    :breaks => 2 * i128(nth) + 1
    :timeline | :alternation => panic("only a loop that takes turns is asked for one")
  }
}

// One repeat. Its times count from the start of a pass of the loop around it.
pub data Loop {
  role: Role,
  node_id: Int,
  start: Ratio,
  visible: Span,  // As much of it as the trims within that pass leave.
  pass_length: Ratio,
  period: Ratio,  // From the start of one pass to the start of the next.
  count: Int,

  // The loops that are directly inside it.
  inner: List<Int> = [],

  // These add up over this loop and those around it, so a difference takes in any number of levels.
  // They're the starts of the first and last passes, before trims, and how many loops are trimmed.
  first_passes: Ratio = Ratio(0),
  last_passes: Ratio = Ratio(0),
  cuts: Int = 0,
}

// A leaf of the outline. Its times count from the start of a pass of its loop.
pub data Section {
  id: Int,
  loop_id: Int,
  start: Ratio,
  span: Span,  // The time that it takes up, after the trims within that pass.

  // The innermost loop that has both this and the section of the same name before it.
  shared_loop: Int,
}

// The sections of each name are in order of play. Those that a pass never plays are left out.
pub data Flattened { loops: List<Loop>, sections: Map<Text, List<Section>> }

// What's yet to be flattened.
type Work =
  | node(Int, Ratio, Span)  // Where it starts, and what the trims around it leave.
  | breaks(Int)             // Those of this node, whose passes have been flattened.

// `depth` is how many loops the work is in.
data Waiting { work: Work, depth: Size }

type Flattening {
  nodes: [Node<Text>],
  flat: Flattened,
  stack: List<Waiting> = [],

  // The loops that the current work is in, from the outermost inward.
  around: List<Int> = [whole],
}

pub fn flatten(nodes: [Node<Text>]) -> Flattened {
  length = nodes[layout.root].length
  timeline = Loop.once(:timeline, layout.root, Ratio(0), Span.closed(Ratio(0), length), length)
  var flattening = Flattening { nodes, flat: Flattened { loops: [timeline], sections: Map() } }
  flattening.add_pass(layout.root)
  while flattening.stack.pop() is some(Waiting { work, depth }) {
    flattening.around.truncate(depth)
    match work {
      :node(id, start, clip) => flattening.visit(id, start, clip)
      :breaks(id) => flattening.open_side(id, :breaks)
    }
  }

  flattening.flat
}

fn Flattening.add(edit self, take work: Work) { @stack.push(Waiting { work, depth: @around.size }) }

// Plans to flatten the whole of a node, as a pass of the innermost loop.
fn Flattening.add_pass(edit self, id: Int) {
  @add(:node(id, Ratio(0), Span.closed(Ratio(0), @nodes[id].length)))
}

fn Flattening.visit(edit self, id: Int, start: Ratio, clip: Span) {
  node = @nodes[id]
  visible = clip.intersection(node.extent(start))
  if visible.is_empty() { return }

  match node.kind {
    :gap | :repeat(0) | :alternation(Alternation { count: 0, .. }) => {}
    :leaf(leaf) => {
      if leaf.is_trimmed_away(visible) { return }
      @flat.add_section(leaf.payload, id, start, visible, @around)
    }
    :repeat(count) => {
      period = @nodes[node.first_child].length
      @open(Loop { ..Loop.once(:repeat, id, start, visible, period), count })
      @add_pass(node.first_child)
    }
    :alternation(turns) => {
      @open(Loop.once(:alternation, id, start, visible, node.length))
      if turns.count > 1 { @add(:breaks(id)) }
      @open_side(id, :passes)
    }
    :sequence(_) | :parallel | :trim(_) => {
      for turn in reverse 0..node.child_count {
        (child, offset) = layout.place_of_turn(@nodes, id, turn)
        @add(:node(child, start.add(offset), visible))
      }
    }
  }
}

// Adds a loop inside the innermost one, and goes into it.
fn Flattening.open(edit self, take repeat: Loop) {
  id = @flat.add_loop(repeat, outer: @around[@around.size - 1])
  @around.push(id)
}

// Opens the loop of an alternation's passes, or of its breaks.
fn Flattening.open_side(edit self, id: Int, role: Role) {
  node = @nodes[id]
  :alternation(turns) = node.kind else panic("only an alternation has passes and breaks")
  (child, offset) = layout.place_of_turn(@nodes, id, role.turn_of(0))
  @open(Loop {
    role,
    node_id: id,
    start: offset,
    visible: Span.closed(offset, node.length.sub(offset)),
    pass_length: @nodes[child].length,
    period: turns.period,
    count: if role is :breaks { turns.count - 1 } else { turns.count },
  })

  @add_pass(child)
}

fn Loop.once(role: Role, node_id: Int, start: Ratio, visible: Span, length: Ratio) -> Loop {
  Loop { role, node_id, start, visible, pass_length: length, period: length, count: 1 }
}

fn Flattened.add_loop(edit self, take repeat: Loop, outer: Int) -> Int {
  (id, above) = (@loops.size, @loops[outer])
  last_pass = repeat.start.add(repeat.period.mul(Ratio(repeat.count - 1)))
  is_cut = not repeat.visible.covers(Span.closed(repeat.start, last_pass.add(repeat.pass_length)))
  repeat.first_passes = above.first_passes.add(repeat.start)
  repeat.last_passes = above.last_passes.add(last_pass)
  repeat.cuts = above.cuts + if is_cut { 1 } else { 0 }
  @loops.push(repeat)
  @loops[outer].inner.push(id)
  id
}

// `around` has the loops that it's in, from the outermost inward.
fn Flattened.add_section(
  edit self,
  name: Str,
  id: Int,
  start: Ratio,
  visible: Span,
  around: [Int],
) {
  edit namesakes = @sections.get_or_insert(name, [])
  loop_id = around[around.size - 1]
  namesakes.push(Section {
    id,
    loop_id,
    start,
    span: Span.of_event(visible.first.time, visible.last.time),
    shared_loop: last_until(around, namesakes.last()?.loop_id else loop_id),
  })
}

pub fn Loop.whole_pass(self) -> Span { Span.closed(Ratio(0), @pass_length) }

// Returns what's seen of this within a clip of the pass around it, counting from its own start.
pub fn Loop.seen_within(self, clip: Span) -> Span {
  clip.intersection(@visible).shifted(@start.neg())
}

// Returns the loop that's directly inside this one, and is `target` or has it inside.
pub fn Loop.toward(self, target: Int) -> Int { last_until(@inner, target) }

fn last_until(ids: [Int], limit: Int) -> Int { ids[ids.partition_point(id => id <= limit) - 1] }
