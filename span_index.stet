// Finds which of many spans meet another, in time that depends on how many do.

import ./span { Span }

data Entry { position: Int, span: Span }

// The entries are sorted by their starts, and read as a tree: the middle one is its root, and those
// on each side are its branches. Each has the hull of its own tree, so a search can skip all of it.
pub type SpanIndex { entries: List<Entry>, hulls: List<Span> }

// A position that has no span is never found.
pub fn SpanIndex.new(spans: [Span?]) -> SpanIndex {
  var entries = List<Entry>()
  entries.reserve(spans.size)
  for position, maybe in spans {
    if maybe is some(span) { entries.push(Entry { position, span }) }
  }

  entries.sort_with((a, b) => a.span.first.is_before(b.span.first))
  var hulls = entries.map(entry => entry.span)
  _ = widen_to_hulls(edit hulls)
  SpanIndex { entries, hulls }
}

// Returns the positions of the spans that meet `wanted`, in rising order.
pub fn SpanIndex.find(self, wanted: Span) -> List<Int> {
  var found = List<Int>()
  gather(@entries, @hulls, wanted, edit found)
  found.sort()
  found
}

// Replaces each span with the hull of its tree, and returns the root's.
// allow(may-not-terminate): each call gets half of the spans.
fn widen_to_hulls(edit spans: [Span]) -> Span? {
  if spans.is_empty() { return none }

  middle = spans.size / 2
  var hull = spans[middle]
  if widen_to_hulls(edit spans[..middle]) is some(early) { hull = hull.hull(early) }
  if widen_to_hulls(edit spans[middle + 1..]) is some(late) { hull = hull.hull(late) }
  spans[middle] = hull
  hull
}

// allow(may-not-terminate): each call gets half of the entries.
fn gather(entries: [Entry], hulls: [Span], wanted: Span, edit found: List<Int>) {
  middle = entries.size / 2
  if entries.is_empty() or not hulls[middle].meets(wanted) { return }

  gather(entries[..middle], hulls[..middle], wanted, edit found)
  if entries[middle].span.meets(wanted) { found.push(entries[middle].position) }
  gather(entries[middle + 1..], hulls[middle + 1..], wanted, edit found)
}
