// Finds the first and the last of many spans that a cut would fall in, by one bisection.
//
// Sections that a trim cuts into all start at the cut, so only their ranks order them. A tree
// that's sorted by their starts can't tell which of them are over by then.

import ./ratio { Ratio }
import ./span_index { Entry }

// The least and the greatest position among the spans that last from `time` until the next edge.
data Edge { time: Ratio, positions: (Int, Int)? }

pub type CutIndex { edges: List<Edge> }

// The entries have to be in order of their starts.
pub fn CutIndex.new(entries: [Entry]) -> CutIndex {
  var times = entries.flat_map(entry => [entry.span.first.time, entry.span.last.time])
  times.sort_with((a, b) => a.compare(b) < 0)
  times.dedup()

  least = leaders(entries, times, (a, b) => a < b)
  greatest = leaders(entries, times, (a, b) => a > b)
  edges = List.filled_by(times.size, at => Edge {
    time: times[at],
    positions: if least[at] is some(a) and greatest[at] is some(b) { (a, b) } else { none },
  })

  CutIndex { edges }
}

// Returns the least and the greatest position of the spans that have started by `cut`, and not
// ended.
pub fn CutIndex.find(self, cut: Ratio) -> (Int, Int)? {
  passed = @edges.partition_point(edge => edge.time.compare(cut) <= 0)
  (try @edges[..passed].last()).positions
}

// For each time, returns the position that leads among the spans that have started and not ended.
fn leaders(entries: [Entry], times: [Ratio], leads: fn(Int, Int) -> Bool) -> List<Int?> {
  var started = Heap<Int>(), next = 0, found = List<Int?>()
  for time in times {
    while entries.get(next) is some(entry) and entry.span.first.time == time {
      started.push(next, (a, b) => leads(entries[a].position, entries[b].position))
      next += 1
    }

    while started.peek() is some(top) and entries[top].span.last.time.compare(time) <= 0 {
      started.pop((a, b) => leads(entries[a].position, entries[b].position))
    }

    found.push(started.peek().map(top => entries[top].position))
  }

  found
}
