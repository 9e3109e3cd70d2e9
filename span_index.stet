// Finds which of many spans meet another, in time that depends on how many do.

part proofs/span_index

import ./span { Span }
import ./span_value { SpanValue }

pub data Entry { position: Int, span: Span }

// The entries are sorted by their starts, and read as a tree: the middle one is its root, and those
// on each side are its branches. Each has the hull of its own tree, so a search can skip all of it.
pub type SpanIndex { pub readonly entries: List<Entry>, hulls: List<Span> }
  claim @entries.all_distinct(entry => entry.position) and are_hulls(@hulls, spans_of(@entries))

spec fn spans_of(entries: [Entry]) -> [Span] { entries.map(entry => entry.span) }

spec fn are_hulls(hulls: [Span], spans: [Span]) -> Bool {
  opaque

  decreases spans.size

  if hulls.size != spans.size { return false }
  if spans.size == 0 { return true }

  middle = spans.size / 2
  covers_all(hulls[middle], spans)
    and are_hulls(hulls[..middle], spans[..middle])
    and are_hulls(hulls[middle + 1..], spans[middle + 1..])
}

spec fn covers_all(hull: Span, spans: [Span]) -> Bool {
  every span in spans { hull.value().covers(span.value()) }
}

// A position that has no span is never found.
pub fn SpanIndex.new(spans: [Span?]) -> SpanIndex {
  claim every entry in result.entries {
    0 <= entry.position < spans.size and identical(spans[entry.position], some(entry.span))
  }

  claim every position, maybe in spans {
    maybe is none or any entry in result.entries { entry.position == position }
  }

  var entries = List<Entry>()
  entries.reserve(spans.size)
  for position, maybe in spans {
    // Each entry is one of the spans so far.
    invariant every entry in entries {
      0 <= entry.position < position and identical(spans[entry.position], some(entry.span))
    }

    // No span is left out.
    invariant every earlier in 0..position {
      spans[earlier] is none or any entry in entries { entry.position == earlier }
    }

    if maybe is some(span) { entries.push(Entry { position, span }) }
  }

  entries.sort_with((a, b) => a.span.first.is_before(b.span.first))
  var hulls = entries.map(entry => entry.span)
  _ = widen_to_hulls(edit hulls)
  SpanIndex { entries, hulls }
}

// Returns the positions of the spans that meet `wanted`, in rising order.
pub fn SpanIndex.find(self, wanted: Span) -> List<Int> {
  claim result.strictly_sorted((a, b) => a < b)
  claim every position in result {
    any entry in @entries { entry.position == position }
  }

  claim every entry in @entries {
    result.has(entry.position) == entry.span.value().meets(wanted.value())
  }

  var found = List<Int>()
  gather(@entries, @hulls, wanted, edit found)
  found.sort()
  found
}

// Replaces each span with the hull of its tree, and returns the root's.
// allow(may-not-terminate): each call gets half of the spans.
fn widen_to_hulls(edit spans: [Span]) -> Span? {
  claim are_hulls(spans, old spans)
  claim if result is some(hull) { covers_all(hull, old spans) } else { spans.size == 0 }

  if spans.is_empty() { return none }

  middle = spans.size / 2
  own = spans[middle]
  early = widen_to_hulls(edit spans[..middle]) else own
  late = widen_to_hulls(edit spans[middle + 1..]) else own
  sides = early.hull(late)
  hull = own.hull(sides)
  spans[middle] = hull

  // The hull covers both sides, since it covers what covers each.
  proof covering_more(hull, sides, early, (old spans)[..middle])
  proof covering_more(hull, sides, late, (old spans)[middle + 1..])
  hull
}

// allow(may-not-terminate): each call gets half of the entries.
fn gather(entries: [Entry], hulls: [Span], wanted: Span, edit found: List<Int>) {
  proved require are_hulls(hulls, spans_of(entries))
  claim found == old found + meeting(entries, wanted.value())

  proof splitting(entries, hulls, wanted.value())
  middle = entries.size / 2
  if entries.is_empty() or not hulls[middle].meets(wanted) { return }

  gather(entries[..middle], hulls[..middle], wanted, edit found)
  if entries[middle].span.meets(wanted) { found.push(entries[middle].position) }
  gather(entries[middle + 1..], hulls[middle + 1..], wanted, edit found)
}
