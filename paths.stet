// Finds how long the part at the end of a path plays.

import ./layout
import ./ratio { Ratio }
import ./timelines { Part }
import ./track { Track }

// Where a timeline has the tree as it was written, which is what a path leads through.
//
// Neither form would do for every timeline. Laying out a tree that needs pruning could double in
// cost with each edit. Working out a length from Parts takes ten to hundreds of times as long as
// reading it from a node, and keeps all those Parts in memory.
pub type WrittenTree<T: Owned + Copy> = laid_out | parts(Part<T>)

// `played` is the timeline's track of leaves.
pub fn WrittenTree.length_of(self, played: Track<T>, path: [Int]) -> Ratio? {
  claim if result is some(length) { length.top() >= 0 }

  match self {
    :parts(whole) => layout.length_at(whole, path)
    :laid_out => {
      var id = layout.root
      for position in path { id = try played.nodes[id].child(position) }

      played.nodes[id].length
    }
  }
}
