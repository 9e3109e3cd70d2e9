// Why skipping the trees whose hulls are missed loses no entry.

part of span_index

// The positions that a scan of the entries would find.
spec fn meeting(entries: [Entry], wanted: SpanValue) -> [Int] {
  entries.filter(entry => entry.span.value().meets(wanted)).map(entry => entry.position)
}

proof fn splitting(entries: [Entry], hulls: [Span], wanted: SpanValue) {
  spec middle = entries.size / 2

  require are_hulls(hulls, spans_of(entries))

  claim hulls.size == entries.size
  claim if entries.size == 0 or not hulls[middle].value().meets(wanted) {
    meeting(entries, wanted).size == 0
  }

  claim if entries.size > 0 {
    are_hulls(hulls[..middle], spans_of(entries[..middle]))
      and are_hulls(hulls[middle + 1..], spans_of(entries[middle + 1..]))
  }

  claim if entries.size > 0 {
    meeting(entries, wanted)
      == meeting(entries[..middle], wanted)
        + meeting([entries[middle]], wanted)
        + meeting(entries[middle + 1..], wanted)
  }

  unfold are_hulls(hulls, spans_of(entries))
  if entries.size > 0 {
    prove every entry in entries {
      if entry.span.value().meets(wanted) { hulls[middle].value().meets(wanted) }
    } by {
      span_value.intersection_grows(hulls[middle].value(), wanted, entry.span.value(), wanted)
    }
  }
}

proof fn covering_more(outer: Span, between: Span, inner: Span, spans: [Span]) {
  require outer.value().covers(between.value()), between.value().covers(inner.value())
  require covers_all(inner, spans)
  claim every span in spans { outer.value().covers(span.value()) } by {
    span_value.covering_is_transitive(outer.value(), inner.value(), span.value())
  }
}
