// Finds where a branch's playings begin and end in a loop around its own, when there are trims
// between the two. A name's index asks this as it's built, of the branches that it has so far.
//
// It tries the more hopeful branch first, and leaves out any that can't do better than what it has
// found.

import ./descent { Direction, View, enter_near_passes }
import ./layout { Node }
import ./loops { Loop }
import ./name_tree { Branch, Reach }
import ./ratio { Ratio }
import ./sounding { cut_depth }
import ./span { Point, Span }

table Bound   | direction: Direction {
  first_point | :next
  last_point  | :previous
  last_start  | :previous
}

// A view, in a pass that starts at `origin`. It may go down into `depth_left` more loops.
data Visit { view: View, origin: Ratio, depth_left: Int }

// No playing in the visit takes the bound further than `hope`.
data Lead { visit: Visit, hope: Point }

type BoundSearch {
  nodes: [Node<Text>],
  loops: [Loop],
  branches: [Branch],
  bound: Bound = :first_point,
  stack: List<Lead> = [],
  best: Point? = none,

  // The views that it has gone down into a loop from. One can't do better in a further pass.
  tried: Set<View> = Set(),
}

// Returns the reach of branch `id` in a pass of `loop_id`, or none if the trims leave no playing.
// If it has to give up on a trim, the span is too wide, and the last start is too late.
pub fn reach_in(
  nodes: [Node<Text>],
  loops: [Loop],
  branches: [Branch],
  loop_id: Int,
  id: Int,
) -> Reach? {
  view = View { branch: id, loop_id, clip: loops[loop_id].whole_pass() }
  var search = BoundSearch { nodes, loops, branches }
  first = try search.find(:first_point, view)
  last = try search.find(:last_point, view)
  last_start = try search.find(:last_start, view)
  Reach { ..branches[id].reach, span: Span { first, last }, last_start: last_start.time }
}

fn BoundSearch.find(edit self, bound: Bound, view: View) -> Point? {
  @bound = bound
  @tried.clear()

  // The first loop that's cut halves this depth.
  @add(Visit { view, origin: Ratio(0), depth_left: 2 * cut_depth })
  while @stack.pop() is some(lead) {
    if @best is some(best) and not @prefers(lead.hope, best) { continue }
    @follow(lead)
  }

  @best.take()
}

fn BoundSearch.prefers(self, a: Point, b: Point) -> Bool {
  if @bound.direction is :next { a.is_before(b) } else { b.is_before(a) }
}

fn BoundSearch.follow(edit self, lead: Lead) {
  (visit, view) = (lead.visit, lead.visit.view)
  branch = @branches[view.branch]
  is_uncut = branch.loop_id == view.loop_id and view.clip.covers(branch.reach.span)
  if is_uncut or visit.depth_left == 0 {
    @best = lead.hope
    return
  }

  if branch.loop_id != view.loop_id {
    return @enter(visit, @loops[view.loop_id].toward(branch.loop_id))
  }

  match branch.kind {
    :section(id, _) => {
      :leaf(leaf) = @nodes[id].kind else panic("a section is a leaf of the outline")
      if not leaf.is_trimmed_away(branch.reach.span.intersection(view.clip)) { @best = lead.hope }
    }
    :fork(a, b) | :passes_and_breaks(a, b) => @add_branches(visit, a, b)
    :looped(inner) => @add_branches(visit, inner, none)

    // A sheet's index finds the sections that a cut falls in, but doesn't know which ends last.
    :sheet(_, tree) if @bound is :last_point => @add_branches(visit, tree, none)
    :sheet_fork(early, late) if @bound is :last_point => @add_branches(visit, early, late)
    :sheet(cuts, tree) => {
      at_cut = view.nearest_at_cut(cuts, @bound.direction)
      @add_branches(visit, view.past_cut(@branches, tree), at_cut)
    }
    :sheet_fork(early, late) => @add_branches(visit, view.past_cut(@branches, early), late)
  }
}

// Adds a visit to each of up to two branches, so that the more hopeful one is followed first.
fn BoundSearch.add_branches(edit self, visit: Visit, a: Int?, b: Int?) {
  below = @stack.size
  for side in [a, b] {
    if side is some(branch) { @add(Visit { ..visit, view: View { ..visit.view, branch } }) }
  }

  if @stack[below..] is [under, top] and @prefers(under.hope, top.hope) {
    @stack.swap(below, below + 1)
  }
}

// Goes into the outermost passes of a loop that's directly inside the visit's.
fn BoundSearch.enter(edit self, visit: Visit, loop_id: Int) {
  if not @tried.add(visit.view) { return }

  // A repeat with a break counts as one level, like any other.
  (outer, repeat) = (@loops[visit.view.loop_id], @loops[loop_id])
  levels = if outer.role is :alternation { 0 } else { 1 }
  depth_left = if repeat.cuts > outer.cuts {
    visit.depth_left / 2
  } else {
    visit.depth_left - levels
  }

  (start, visible) = (visit.origin.add(repeat.start), repeat.seen_within(visit.view.clip))
  enter_near_passes(repeat, visible, visible, @bound.direction, pass => {
    view = View { branch: visit.view.branch, loop_id, clip: pass.clip }
    @add(Visit { view, origin: start.add(pass.offset), depth_left })
  })
}

// Puts a visit on the stack, unless it plainly has no playing.
fn BoundSearch.add(edit self, take visit: Visit) {
  point = @hope_in(visit.view) else return
  hope = Point { time: visit.origin.add(point.time), side: point.side }
  @stack.push(Lead { visit, hope })
}

// For a single section, or a branch that isn't cut, this is the bound itself.
fn BoundSearch.hope_in(self, view: View) -> Point? {
  branch = @branches[view.branch]
  reach = view.reach(branch)
  kept = reach.span.intersection(view.clip)
  if kept.is_empty() { return none }

  is_section = branch.kind is :section(_, _) and branch.loop_id == view.loop_id
  taken = if is_section { Span.of_event(kept.first.time, kept.last.time) } else { kept }
  match @bound {
    :first_point => taken.first
    :last_point => taken.last
    :last_start => Point { time: reach.last_start_within(taken), side: :on }
  }
}
