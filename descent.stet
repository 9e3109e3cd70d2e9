// The steps by which skip.stet and bounds.stet both go down a name's tree.

import ./cut_index { CutIndex }
import ./loops { Loop }
import ./name_tree { Branch, Reach }
import ./ratio { Ratio }
import ./span { Span }

// Going to the `next` playing, the earliest is the nearest. Going to the `previous`, the latest is.
pub type Direction = next | previous

// A branch, as it's seen in a pass of a loop, which is its own or one that's around it. `clip` is
// what the trims leave of that pass. It counts from the pass's start, so a view is the same
// wherever it's played.
pub data View { branch: Int, loop_id: Int, clip: Span }

// Where the playings of this view's `branch` can be, before they're clipped.
pub fn View.reach(self, branch: Branch) -> Reach {
  if branch.loop_id == @loop_id { branch.reach } else { branch.reach.anywhere_in(@clip) }
}

// The sections of a sheet that the clip cuts into all start at the cut. Returns the nearest one.
pub fn View.nearest_at_cut(self, cuts: CutIndex, direction: Direction) -> Int? {
  (first, last) = try cuts.find(@clip.first.time)
  if direction is :next { first } else { last }
}

// Returns this branch of a sheet, unless all its sections start before the cut. Then none of them
// has a nearer start than the one from `nearest_at_cut`.
pub fn View.past_cut(self, branches: [Branch], id: Int) -> Int? {
  if branches[id].reach.last_start.compare(@clip.first.time) < 0 { none } else { id }
}

// A loop's `nth` pass in order of play, how long after the loop it starts, and what's seen of it.
pub data NearPass { nth: Int, offset: Ratio, clip: Span }

// Gives `enter` the two nearest passes that `wanted` touches, with the nearer one last. If there's
// a third then the second is whole, and so has all that any pass has. Both spans count from the
// loop's start.
pub fn enter_near_passes(
  repeat: Loop,
  visible: Span,
  wanted: Span,
  direction: Direction,
  enter: fn(take NearPass),
) {
  if wanted.is_empty() { return }

  touched = wanted.passes_touched(repeat.period, repeat.count)
  for step in reverse 0..min(touched.stop - touched.start, 2) {
    nth = Int(if direction is :next { touched.start + step } else { touched.stop - 1 - step })
    offset = repeat.period.mul(Ratio(nth))
    clip = visible.shifted(offset.neg()).intersection(repeat.whole_pass())
    enter(NearPass { nth, offset, clip })
  }
}
