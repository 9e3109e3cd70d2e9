// For each name, a tree of just its sections, in which each branch knows when its playings can be.
//
// A name has branches only in the loops where its sections are, or where they part ways. If every
// loop had one for each name inside it, the index could take the square of the timeline's size.

import ./cut_index { CutIndex }
import ./layout { Node }
import ./loops { Loop, Section }
import ./ratio { Ratio }
import ./skip
import ./span { Span }
import ./span_index { Entry }

// Up to this many sections in a loop are quicker to look at one by one than to index for cuts.
const scan_width = 8

pub type NameIndex {
  pub readonly loops: List<Loop>,
  pub readonly branches: List<Branch> = [],

  // The branch that has all of a name's sections.
  pub readonly roots: Map<Text, Int> = Map(),
}

// Its times count from the start of a pass of its loop.
pub type Branch {
  pub readonly loop_id: Int,
  pub readonly kind: Kind,
  pub readonly reach: Reach,

  // Whether this is a fork in a sheet's tree, and so needn't find what starts before a cut.
  pub readonly is_in_sheet: Bool = false,
}
  claim if @kind is :section(_, _) { @reach.last_start.value() == @reach.span.first.time.value() }

pub type Kind =
  | section(Int, Ratio)  // Its node, and where that starts.
  | either(Int, Int)
  | looped(Int)  // A branch of some loop that's inside this one's.

  // Many sections in a loop that's cut. It has an index of their branches, and then their tree.
  | sheet(Box<CutIndex>, Int)

// Where a branch's playings are. A section's *rank* is its place among its namesakes in order of
// play, which orders those that start together.
pub data Reach {
  span: Span,
  last_start: Ratio,
  first_rank: Int,
  last_rank: Int,

  // The last rank among those that start at `last_start`. A loop's ranks are consecutive, so
  // outside it any of them will do.
  last_start_rank: Int,
}

// The same sections, if all that's known is that they're within `span`.
pub fn Reach.anywhere_in(self, span: Span) -> Reach {
  Reach { ..self, span, last_start: span.last.time }
}

// No playing that starts last within `clip` has a later rank than this. A cut can make others tie.
pub fn Reach.last_rank_within(self, clip: Span) -> Int {
  is_uncut = clip.first.time.compare(@last_start) < 0 and @last_start.compare(clip.last.time) <= 0
  if is_uncut { @last_start_rank } else { @last_rank }
}

fn Reach.hull(self, other: Reach) -> Reach {
  order = @last_start.compare(other.last_start)
  is_last = order > 0 or (order == 0 and @last_start_rank > other.last_start_rank)
  Reach {
    span: @span.hull(other.span),
    last_start: if is_last { @last_start } else { other.last_start },
    last_start_rank: if is_last { @last_start_rank } else { other.last_start_rank },
    first_rank: min(@first_rank, other.first_rank),
    last_rank: max(@last_rank, other.last_rank),
  }
}

// The branches of one name that have been found in a loop so far.
data Group { loop_id: Int, branches: List<Int> = [] }

// `nodes` is a laid-out outline.
pub fn NameIndex.new(nodes: [Node<Text>]) -> NameIndex {
  flat = loops.flatten(nodes)
  var index = NameIndex { loops: take flat.loops }
  for name, sections in flat.sections {
    root = index.add_tree(nodes, sections)
    index.roots[name] = root
  }

  index
}

fn NameIndex.add_tree(edit self, nodes: [Node<Text>], sections: [Section]) -> Int {
  // Each of these groups is somewhere inside the one before it.
  var open = List<Group>()
  for rank, section in sections {
    Section { id, loop_id, start, span, shared_loop } = section
    @close_until(nodes, edit open, shared_loop)
    reach = Reach {
      span,
      last_start: span.first.time,
      first_rank: rank,
      last_rank: rank,
      last_start_rank: rank,
    }

    join(edit open, loop_id, @add(Branch { loop_id, kind: :section(id, start), reach }))
  }

  @close_until(nodes, edit open, open[0].loop_id)
  @close(open.remove(0))
}

fn join(edit open: List<Group>, loop_id: Int, branch: Int) {
  if open.last()?.loop_id != loop_id { open.push(Group { loop_id }) }
  open[open.size - 1].branches.push(branch)
}

// Makes each group that's inside the loop `outer` a branch of the next one out.
fn NameIndex.close_until(edit self, nodes: [Node<Text>], edit open: List<Group>, outer: Int) {
  while open.last() is some(group) and group.loop_id > outer {
    inner = @close(open.remove(open.size - 1))
    loop_id = max(open.last()?.loop_id else outer, outer)
    reach = @reach_in(nodes, loop_id, inner) else continue
    join(edit open, loop_id, @add(Branch { loop_id, kind: :looped(inner), reach }))
  }
}

fn NameIndex.close(edit self, take group: Group) -> Int {
  group.branches.sort_with((a, b) => @first_start(a).compare(@first_start(b)) < 0)
  sections = group.branches.filter(id => @branches[id].kind is :section(_, _))
  if sections.size <= scan_width or @loops[group.loop_id].cuts == 0 {
    return @add_halves(group.branches)
  }

  var sides: List<Int> = [@add_sheet(sections)]
  looped = group.branches.filter(id => @branches[id].kind is :looped(_))
  if not looped.is_empty() { sides.push(@add_halves(looped)) }

  @add_halves(sides)
}

// The sections' branches were added in order of rank, so the index can go by their ids.
fn NameIndex.add_sheet(edit self, sections: [Int]) -> Int {
  cuts = CutIndex(sections.map(id => Entry { position: id, span: @branches[id].reach.span }))
  tree = @add_halves(sections, is_in_sheet: true)
  Branch { loop_id, reach, .. } = @branches[tree]
  @add(Branch { loop_id, kind: :sheet(Box.of(cuts), tree), reach })
}

fn NameIndex.first_start(self, id: Int) -> Ratio { @branches[id].reach.span.first.time }

// allow(may-not-terminate): each call gets half of the branches.
fn NameIndex.add_halves(edit self, ids: [Int], is_in_sheet: Bool = false) -> Int {
  if ids is [only] { return only }

  early = @add_halves(ids[..ids.size / 2], is_in_sheet)
  late = @add_halves(ids[ids.size / 2..], is_in_sheet)
  reach = @branches[early].reach.hull(@branches[late].reach)
  @add(Branch { loop_id: @branches[early].loop_id, kind: :either(early, late), reach, is_in_sheet })
}

fn NameIndex.add(edit self, take branch: Branch) -> Int {
  @branches.push(branch)
  @branches.size - 1
}

// Returns where a branch's playings are in a pass of `loop_id`, which is around its own loop.
// Returns none if the trims between them leave no playing.
fn NameIndex.reach_in(self, nodes: [Node<Text>], loop_id: Int, id: Int) -> Reach? {
  Branch { loop_id: own_loop, reach, .. } = @branches[id]
  (outer, inner) = (@loops[loop_id], @loops[own_loop])
  if inner.cuts == outer.cuts {
    early = inner.first_passes.sub(outer.first_passes)
    late = inner.last_passes.sub(outer.last_passes)
    span = Span { first: reach.span.shifted(early).first, last: reach.span.shifted(late).last }
    return Reach { ..reach, span, last_start: reach.last_start.add(late) }
  }

  (span, last_start) = try skip.bounds(nodes, self, id, loop_id)
  Reach { ..reach, span, last_start }
}
