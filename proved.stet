// Laws about several calls. This file is only here for its proofs.

import ./ratio { Ratio, order_is_transitive }
import ./span { Span, is_rising }
import ./timelines { Part }

spec fn is_from_until(time: Ratio, start: Ratio, end: Ratio) -> Bool {
  not time.is_below(start) and time.is_below(end)
}

pub proof fn reversing_twice_changes_nothing(part: Part<Int>) {
  claim identical(part.reversed().reversed(), part)
  claim part.reversed().reversed().resolve().events() == part.resolve().events()
}

pub proof fn an_event_owns_its_start_but_not_its_end(start: Ratio, end: Ratio, time: Ratio) {
  claim Span.instant(time).catches(start, end) == is_from_until(time, start, end)
}

pub proof fn a_window_catches_what_overlaps_it(start: Ratio, end: Ratio, from: Ratio, to: Ratio) {
  require start.is_below(end), from.is_below(to)
  claim Span.half_open(from, to).catches(start, end) == (start.is_below(to) and from.is_below(end))
}

pub proof fn a_window_catches_the_markers_in_it(time: Ratio, from: Ratio, to: Ratio) {
  claim Span.half_open(from, to).catches(time, time) == is_from_until(time, from, to)
}

pub proof fn an_instant_finds_its_part(boundaries: [Ratio], time: Ratio, part: Int) {
  require is_rising(boundaries), 0 <= part < boundaries.size - 1
  claim Span.instant(time).parts_touched(boundaries).has(part)
    == is_from_until(time, boundaries[part], boundaries[part + 1])
}

pub proof fn an_instant_finds_its_pass(period: Ratio, count: Int, time: Ratio, pass: Int) {
  // These are the time and the period over a common denominator.
  spec ticks = time.top() * period.bottom()
  spec ticks_per_pass = period.top() * time.bottom()

  require period.top() > 0, 0 <= ticks < count * ticks_per_pass, 0 <= pass < count

  claim if Span.instant(time).passes_touched(period, count) returns found {
    found.has(pass) == (pass * ticks_per_pass <= ticks < (pass + 1) * ticks_per_pass)
  }
}
