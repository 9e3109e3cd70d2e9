// For each name, a tree of just its sections, in which each branch knows when its playings can be.
//
// A name has branches only in the loops where its sections are, or where they part ways. If every
// loop had one for each name inside it, the index could take the square of the timeline's size.

import ./bounds
import ./cut_index { CutIndex }
import ./layout { Node }
import ./loops { Loop, Section }
import ./name_tree { Branch, Kind, Reach }
import ./ratio { Ratio }
import ./span { Span }
import ./span_index { Entry }

// Up to this many sections in a loop are quicker to look at one by one than to index for cuts.
const scan_width = 8

pub type NameIndex {
  pub readonly loops: List<Loop>,
  pub readonly branches: List<Branch> = [],

  // The branch that has all of a name's sections.
  pub readonly roots: Map<Text, Int> = Map(),
}

// The branches of one name that have been found in a loop so far.
data Group { loop_id: Int, branches: List<Int> = [] }

// `nodes` is a laid-out outline.
pub fn NameIndex.new(nodes: [Node<Text>]) -> NameIndex {
  flat = loops.flatten(nodes)
  var index = NameIndex { loops: take flat.loops }
  for name, sections in flat.sections {
    root = index.add_tree(nodes, sections)
    index.roots[name] = root
  }

  index
}

fn NameIndex.add_tree(edit self, nodes: [Node<Text>], sections: [Section]) -> Int {
  // Each of these groups is somewhere inside the one before it.
  var open = List<Group>()
  for rank, section in sections {
    @close_until(nodes, edit open, section.shared_loop)
    join(edit open, section.loop_id, @add(Branch.of_section(section, rank)))
  }

  @close_until(nodes, edit open, open[0].loop_id)
  @close(open.remove(0))
}

fn join(edit open: List<Group>, loop_id: Int, branch: Int) {
  if open.last()?.loop_id != loop_id { open.push(Group { loop_id }) }
  open[open.size - 1].branches.push(branch)
}

// Makes each group that's inside the loop `outer` a branch of the next one out.
fn NameIndex.close_until(edit self, nodes: [Node<Text>], edit open: List<Group>, outer: Int) {
  while open.last() is some(group) and group.loop_id > outer {
    inner = @close(open.remove(open.size - 1))
    loop_id = max(open.last()?.loop_id else outer, outer)
    reach = @reach_in(nodes, loop_id, inner) else continue
    join(edit open, loop_id, @add(Branch(loop_id, :looped(inner), reach)))
  }
}

fn NameIndex.close(edit self, take group: Group) -> Int {
  group.branches.sort_with((a, b) => @first_start(a).compare(@first_start(b)) < 0)
  if @loops[group.loop_id].role is :alternation {
    return @add_halves(group.branches, (a, b) => :passes_and_breaks(a, b))
  }

  sections = group.branches.filter(id => @branches[id].kind is :section(_, _))
  if sections.size <= scan_width or @loops[group.loop_id].cuts == 0 {
    return @add_forks(group.branches)
  }

  var sides: List<Int> = [@add_sheet(sections)]
  looped = group.branches.filter(id => @branches[id].kind is :looped(_))
  if not looped.is_empty() { sides.push(@add_forks(looped)) }

  @add_forks(sides)
}

// The sections' branches were added in order of rank, so the index can go by their ids.
fn NameIndex.add_sheet(edit self, sections: [Int]) -> Int {
  cuts = CutIndex(sections.map(id => Entry { position: id, span: @branches[id].reach.span }))
  tree = @add_halves(sections, (early, late) => :sheet_fork(early, late))
  Branch { loop_id, reach, .. } = @branches[tree]
  @add(Branch(loop_id, :sheet(Box.of(cuts), tree), reach))
}

fn NameIndex.first_start(self, id: Int) -> Ratio { @branches[id].reach.span.first.time }

fn NameIndex.add_forks(edit self, ids: [Int]) -> Int {
  @add_halves(ids, (early, late) => :fork(early, late))
}

// Makes a balanced tree of these branches, and returns its top.
// allow(may-not-terminate): each call gets half of the branches.
fn NameIndex.add_halves(edit self, ids: [Int], fork: fn(Int, Int) -> Kind) -> Int {
  if ids is [only] { return only }

  early = @add_halves(ids[..ids.size / 2], fork)
  late = @add_halves(ids[ids.size / 2..], fork)
  reach = @branches[early].reach.hull(@branches[late].reach)
  @add(Branch(@branches[early].loop_id, fork(early, late), reach))
}

fn NameIndex.add(edit self, take branch: Branch) -> Int {
  @branches.push(branch)
  @branches.size - 1
}

// Returns where a branch's playings are in a pass of `loop_id`, which is around its own loop.
// Returns none if the trims between them leave no playing.
fn NameIndex.reach_in(self, nodes: [Node<Text>], loop_id: Int, id: Int) -> Reach? {
  Branch { loop_id: own_loop, reach, .. } = @branches[id]
  (outer, inner) = (@loops[loop_id], @loops[own_loop])
  if inner.cuts == outer.cuts {
    early = inner.first_passes.sub(outer.first_passes)
    late = inner.last_passes.sub(outer.last_passes)
    span = Span { first: reach.span.shifted(early).first, last: reach.span.shifted(late).last }
    return Reach { ..reach, span, last_start: reach.last_start.add(late) }
  }

  bounds.reach_in(nodes, @loops, @branches, loop_id, id)
}
