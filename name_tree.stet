// The branches of a name's tree, each of which knows when its playings can be. They refer to each
// other by their positions in one list.

import ./cut_index { CutIndex }
import ./loops { Section }
import ./ratio { Ratio }
import ./span { Span }

// Its times count from the start of a pass of its loop.
pub type Branch { pub readonly loop_id: Int, pub readonly kind: Kind, pub readonly reach: Reach }
  claim if @kind is :section(_, _) { @reach.last_start.value() == @reach.span.first.time.value() }

pub type Kind =
  | section(Int, Ratio)  // Its node, and where that starts.
  | fork(Int, Int)
  | looped(Int)  // A branch of some loop that's inside this one's.

  // A repeat that has the name in both its passes and its breaks. Both of these are `looped`.
  | passes_and_breaks(Int, Int)

  // Many sections in a loop that's cut. It has an index of their branches, and then their tree.
  | sheet(Box<CutIndex>, Int)

  // A fork in a sheet's tree. No section in its first branch starts after any in its second.
  | sheet_fork(Int, Int)

pub fn Branch.new(loop_id: Int, take kind: Kind, take reach: Reach) -> Branch {
  proved require kind is not :section(_, _)

  Branch { loop_id, kind, reach }
}

pub fn Branch.of_section(section: Section, rank: Int) -> Branch {
  reach = Reach {
    span: section.span,
    last_start: section.span.first.time,
    first_rank: rank,
    last_rank: rank,
    last_start_rank: rank,
  }

  Branch { loop_id: section.loop_id, kind: :section(section.id, section.start), reach }
}

// Where a branch's playings are. A section's *rank* is its place among its namesakes in order of
// play, which orders those that start together.
pub data Reach {
  span: Span,
  last_start: Ratio,
  first_rank: Int,
  last_rank: Int,

  // The last rank among those that start at `last_start`. A loop's ranks are consecutive, so
  // outside it any of them will do.
  last_start_rank: Int,
}

// The same sections, if all that's known is that they're within `span`.
pub fn Reach.anywhere_in(self, span: Span) -> Reach {
  Reach { ..self, span, last_start: span.last.time }
}

// No playing starts later than this within `clip`. One that's cut starts at the cut.
pub fn Reach.last_start_within(self, clip: Span) -> Ratio {
  @last_start.max(clip.first.time).min(clip.last.time)
}

// No playing that starts last within `clip` has a later rank than this. A cut can make others tie.
pub fn Reach.last_rank_within(self, clip: Span) -> Int {
  is_uncut = clip.first.time.compare(@last_start) < 0 and @last_start.compare(clip.last.time) <= 0
  if is_uncut { @last_start_rank } else { @last_rank }
}

pub fn Reach.hull(self, other: Reach) -> Reach {
  order = @last_start.compare(other.last_start)
  is_last = order > 0 or (order == 0 and @last_start_rank > other.last_start_rank)
  Reach {
    span: @span.hull(other.span),
    last_start: if is_last { @last_start } else { other.last_start },
    last_start_rank: if is_last { @last_start_rank } else { other.last_start_rank },
    first_rank: min(@first_rank, other.first_rank),
    last_rank: max(@last_rank, other.last_rank),
  }
}
