// Finds the nearest playing of a name that starts after a time, or before it.
//
// It goes down the name's tree, and tries the more hopeful branch first. It leaves out any branch
// that can't do better than what it has found.

import ./descent { Direction, View, enter_near_passes }
import ./event { Event, Pass }
import ./layout { Node }
import ./loops { Loop }
import ./name_index { NameIndex }
import ./name_tree { Branch }
import ./ratio { Ratio }
import ./rational { Rational }
import ./span { Point, Position, Span }

// A playing's place in the full list, which is its start and its rank. Ranks order those that are
// in the same passes.
data Place { time: Ratio, rank: Int }

// Whether a playing that starts at `start` is on the wanted side of `time`.
pub spec fn leads_to(direction: Direction, start: Rational, time: Rational) -> Bool {
  if direction is :next { time.is_below(start) } else { start.is_below(time) }
}

// A view, in a pass that starts at `origin`.
data Visit { view: View, origin: Ratio, repeats_above: Size = 0, entry: Entry? = none }

// Which pass a visit enters, and how many playings had been found when its loop was reached.
data Entry { nth: Int, found_before: Int }

// No playing in the visit has a better place than `hope`.
data Lead { visit: Visit, hope: Place }

// The stack is a list, and not a recursion, so that repeats can have any depth.
pub type Skip {
  nodes: [Node<Text>],
  index: read NameIndex,
  direction: Direction,
  time: Ratio,
  stack: List<Lead> = [],
  passes: List<Pass> = [],
  best: Place? = none,
  playing: Event<Text>? = none,
  found: Int = 0,

  // A view can't do better in a pass that's further away. A trim can cut two passes of a repeat,
  // so without these the work could double with each level of the tree.
  tried: Set<View> = Set(),
}
  claim if @playing is some(playing) { leads_to(@direction, playing.start.value(), @time.value()) }
  claim every lead in @stack { lead.visit.is_wanted(@index.branches, @direction, @time) }

// If this is a visit to a single section, whether that starts on the wanted side of `time`.
spec fn Visit.is_wanted(self, branches: [Branch], direction: Direction, time: Ratio) -> Bool {
  branch = branches.get(@view.branch) else return true
  if branch.kind is not :section(_, _) or branch.loop_id != @view.loop_id { return true }

  kept = branch.reach.span.value().intersection(@view.clip.value())
  leads_to(direction, kept.first.time.plus(@origin.value()), time.value())
}

// `index` is that of the outline `nodes`.
pub fn find(
  nodes: [Node<Text>],
  index: NameIndex,
  name: Str,
  direction: Direction,
  time: Ratio,
) -> Event<Text>? {
  claim if result is some(playing) { leads_to(direction, playing.start.value(), time.value()) }

  var skip = Skip(nodes, index, try index.roots.get(name), direction, time)
  while skip.step() {}

  skip.playing
}

// Starts a skip at `root`, which is the top of a name's tree.
pub fn Skip.new(
  nodes: [Node<Text>],
  index: NameIndex,
  root: Int,
  direction: Direction,
  time: Ratio,
) -> Skip {
  var skip = Skip { nodes, index, direction, time }
  view = View { branch: root, loop_id: loops.whole, clip: index.loops[loops.whole].whole_pass() }
  skip.add(Visit { view, origin: Ratio(0) })
  skip
}

// Takes up the next lead, or returns false if there are no more.
pub fn Skip.step(edit self) -> Bool {
  lead = @stack.pop() else return false
  @take_up(lead)
  true
}

fn Skip.prefers(self, a: Place, b: Place) -> Bool {
  order = a.time.compare(b.time)
  match @direction {
    :next => order < 0 or (order == 0 and a.rank < b.rank)
    :previous => order > 0 or (order == 0 and a.rank > b.rank)
  }
}

fn Skip.wants(self, start: Ratio, time: Ratio) -> Bool {
  claim result == leads_to(@direction, start.value(), time.value())

  match @direction {
    :next => start.compare(time) > 0
    :previous => start.compare(time) < 0
  }
}

// Follows a lead, unless it can't do better than what has been found.
fn Skip.take_up(edit self, lead: Lead) {
  proved require lead.visit.is_wanted(@index.branches, @direction, @time)

  if @best is some(best) and not @prefers(lead.hope, best) { return }

  @passes.truncate(lead.visit.repeats_above)
  if lead.visit.entry is some(entry) {
    // If the nearer pass had a playing, this one has none that's better.
    if entry.found_before != @found or @has_tried(lead.visit) { return }
    repeat = @index.loops[lead.visit.view.loop_id]
    if repeat.role.takes_turns() {
      pass = @nodes[repeat.node_id].pass_of_turn(repeat.role.turn_of(entry.nth))
      @passes.push(pass else panic("a loop that takes turns is a repeat's"))
    }
  }

  @follow(lead)
}

// Takes note of the visit's view too, unless the skip's time hides some of it.
fn Skip.has_tried(edit self, visit: Visit) -> Bool {
  (clip, time) = (visit.view.clip, @time.sub(visit.origin))
  is_all_wanted = @wants(clip.first.time, time) and @wants(clip.last.time, time)
  is_all_wanted and not @tried.add(visit.view)
}

fn Skip.follow(edit self, lead: Lead) {
  proved require lead.visit.is_wanted(@index.branches, @direction, @time)

  visit = Visit { ..lead.visit, repeats_above: @passes.size, entry: none }
  branch = @index.branches[visit.view.branch]
  if branch.loop_id != visit.view.loop_id {
    return @enter(visit, @index.loops[visit.view.loop_id].toward(branch.loop_id))
  }

  match branch.kind {
    :section(id, start) => {
      :leaf(leaf) = @nodes[id].kind else panic("a section is a leaf of the outline")
      visible = branch.reach.span.intersection(visit.view.clip).shifted(visit.origin)
      if leaf.is_trimmed_away(visible) { return }

      @playing = leaf.event(visit.origin.add(start), visible, @passes)
      @best = lead.hope
      @found += 1
    }
    :fork(early, late) => @add_branches(visit, early, late)
    :looped(inner) => @add(visit.of_branch(inner))
    :passes_and_breaks(a, b) => @enter_in_turn(visit, [a, b])
    :sheet(cuts, tree) => {
      at_cut = visit.view.nearest_at_cut(cuts, @direction)
      @add_branches(visit, visit.view.past_cut(@index.branches, tree), at_cut)
    }
    :sheet_fork(early, late) =>
      @add_branches(visit, visit.view.past_cut(@index.branches, early), late)
  }
}

// Adds a visit to each of up to two branches, so that the more hopeful one is followed first.
fn Skip.add_branches(edit self, visit: Visit, a: Int?, b: Int?) {
  below = @stack.size
  if a is some(branch) { @add(visit.of_branch(branch)) }
  if b is some(branch) { @add(visit.of_branch(branch)) }
  if @stack[below..] is [under, top] and @prefers(under.hope, top.hope) {
    @stack.swap(below, below + 1)
  }
}

// Returns the turn that this visit enters, among those of its loop's node.
fn Visit.turn(self, all_loops: [Loop]) -> Position {
  entry = @entry else panic("the visit enters a pass")
  all_loops[@view.loop_id].role.turn_of(entry.nth)
}

fn Visit.of_branch(self, branch: Int) -> Visit { Visit { ..self, view: View { ..@view, branch } } }

// Goes into the nearest passes of a loop that's directly inside the visit's.
fn Skip.enter(edit self, visit: Visit, loop_id: Int) {
  repeat = @index.loops[loop_id]
  start = visit.origin.add(repeat.start)
  visible = repeat.seen_within(visit.view.clip)
  wanted = visible.intersection(match @direction {
    :next => Span { ..visible, first: Point { time: @time.sub(start), side: :after } }
    :previous => Span { ..visible, last: Point { time: @time.sub(start), side: :before } }
  })

  enter_near_passes(repeat, visible, wanted, @direction, pass => {
    @add(Visit {
      ..visit,
      view: View { branch: visit.view.branch, loop_id, clip: pass.clip },
      origin: start.add(pass.offset),
      entry: Entry { nth: pass.nth, found_before: @found },
    })
  })
}

// Enters both the passes and the breaks of a repeat, and takes them in order of play. Ranks can't
// order these, since a break comes after one pass but before the next.
fn Skip.enter_in_turn(edit self, visit: Visit, sides: [Int]) {
  below = @stack.size
  for side in sides {
    :looped(inner) = @index.branches[side].kind else panic("an alternation holds only loops")
    staggered = @index.loops[visit.view.loop_id].toward(@index.branches[inner].loop_id)
    @enter(visit.of_branch(inner), staggered)
  }

  @stack[below..].sort_by(lead => lead.visit.turn(@index.loops))
  if @direction is :next { @stack[below..].reverse() }
}

// Puts a visit on the stack, unless it plainly has nothing that's wanted.
fn Skip.add(edit self, take visit: Visit) {
  if @hope_in(visit) is some(hope) { @stack.push(Lead { visit, hope }) }
}

// For a single section, this is its exact place.
fn Skip.hope_in(self, visit: Visit) -> Place? {
  claim result is none or visit.is_wanted(@index.branches, @direction, @time)

  reach = visit.view.reach(@index.branches[visit.view.branch])
  kept = reach.span.intersection(visit.view.clip)
  if kept.is_empty() { return none }

  earliest = visit.origin.add(kept.first.time)
  latest = visit.origin.add(reach.last_start_within(kept))
  proof rational.plus_commutes(visit.origin.value(), kept.first.time.value())
  if not @wants(if @direction is :next { latest } else { earliest }, @time) { return none }

  match @direction {
    :next => Place { time: earliest.max(@time), rank: reach.first_rank }
    :previous => Place { time: latest.min(@time), rank: reach.last_rank_within(kept) }
  }
}
