// The cues that tests make their sheets of. A *sheet* is a parallel group in which each part is a
// gap and then its cue. This isn't a .tests file, since test/'s scripts use it too.

import timelines { Part, Ratio, gap, leaf, sequence }

pub fn after_gap<T: Owned + Copy>(wait: Int, cue: Part<T>) -> Part<T> {
  sequence<T>([gap(Ratio(wait)), cue])
}

// Cue number n starts at n, and has n for its payload.
pub fn staggered_cues(count: Size, length: Ratio) -> List<Part<Int>> {
  List.filled_by(count, at => after_gap(at, leaf(at, length)))
}

// Has a name of its own, inside one that all such cues share.
pub fn numbered_cue(number: Int, length: Ratio) -> Part<Int> {
  leaf(number, length).named("cue {number}").named("cue")
}

pub fn beat(length: Int) -> Part<Int> { leaf(0, Ratio(length)).named("cue") }
