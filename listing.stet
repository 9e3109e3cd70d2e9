// The order in which events are listed. This file is only here for claims.

import ./event { Event, EventValue, values }
import ./rational { Rational }

// Whether `listed` has just these events, in order of their starts.
pub spec fn lists<T: Owned + Copy>(listed: [Event<T>], events: [EventValue<T>]) -> Bool {
  is_permutation(values(listed), events)
    and (not can_sort(listed) or identical(values(listed), by_start(events)))
}

// Puts events in order of their starts. Those that start together stay in the order that they had.
pub spec fn by_start<T: Owned + Copy>(events: [EventValue<T>]) -> [EventValue<T>] {
  opaque

  last = events.last() else return []
  earlier = by_start(events[..events.size - 1])
  until(earlier, last.start) + [last] + after(earlier, last.start)
}

spec fn until<T: Owned + Copy>(events: [EventValue<T>], time: Rational) -> [EventValue<T>] {
  events.filter(event => event.start.is_at_most(time))
}

spec fn after<T: Owned + Copy>(events: [EventValue<T>], time: Rational) -> [EventValue<T>] {
  events.filter(event => time.is_below(event.start))
}

// Whether any two of the starts can be compared, which only fails if their product is too large for
// any memory. A proof knows nothing about a sort whose comparison may not return.
pub spec fn can_sort<T: Owned + Copy>(events: [Event<T>]) -> Bool {
  opaque

  every a in events {
    every b in events { a.start.compare(b.start) returns _ }
  }
}

pub spec fn starts_before<T: Owned + Copy>(a: Event<T>, b: Event<T>) -> Bool {
  a.start.value().is_below(b.start.value())
}

// Sorting and then leaving events out is the same as leaving them out first.
pub proof fn filtering_keeps_the_order<T: Owned + Copy>(
  events: [EventValue<T>],
  keep: fn(EventValue<T>) -> Bool,
) {
  claim identical(by_start(events).filter(keep), by_start(events.filter(keep)))

  unfold by_start(events)
  unfold by_start(events.filter(keep))
  if events.last() is some(last) {
    others = events[..events.size - 1]
    filtering_keeps_the_order(others, keep)
    filters_swap(by_start(others), keep, last.start)
    prove identical(events, others + [last])
    filter_join(others, [last], keep)
    if keep(last) {
      prove identical(events.filter(keep)[..events.filter(keep).size - 1], others.filter(keep))
    } else {
      sources_are_in_order(others)
      splits_in_two(by_start(others), last.start)
      filter_join(until(by_start(others), last.start), after(by_start(others), last.start), keep)
    }
  }
}

proof fn filters_swap<T: Owned + Copy>(
  events: [EventValue<T>],
  keep: fn(EventValue<T>) -> Bool,
  time: Rational,
) {
  claim identical(until(events, time).filter(keep), until(events.filter(keep), time))
  claim identical(after(events, time).filter(keep), after(events.filter(keep), time))

  if events.size > 0 { filters_swap(events[..events.size - 1], keep, time) }
}

pub spec fn is_in_order<T: Owned + Copy>(events: [EventValue<T>]) -> Bool {
  every j in 0..events.size {
    every i in 0..j { events[i].start.is_at_most(events[j].start) }
  }
}

// In a sorted list, the events that start by some time are the first ones.
proof fn splits_in_two<T: Owned + Copy>(events: [EventValue<T>], time: Rational) {
  require is_in_order(events)
  claim identical(until(events, time) + after(events, time), events)

  if events.last() is some(last) {
    others = events[..events.size - 1]
    splits_in_two(others, time)
    if last.start.is_at_most(time) {
      prove every event in others { event.start.is_at_most(time) } by {
        rational.order_is_transitive(time, last.start, event.start)
      }
    }
  }
}

// The position that each event of `by_start` came from.
spec fn sources<T: Owned + Copy>(events: [EventValue<T>]) -> [Int] {
  opaque

  last = events.last() else return []
  others = events[..events.size - 1]
  earlier = sources(others)
  place = min(until(by_start(others), last.start).size, earlier.size)
  earlier[..place] + [others.size] + earlier[place..]
}

spec fn is_stable<T: Owned + Copy>(sorted: [EventValue<T>], from: [Int]) -> Bool {
  from.size == sorted.size and every j in 0..sorted.size {
    every i in 0..j {
      from[i] < from[j] or sorted[i].start.is_below(sorted[j].start)
    }
  }
}

pub proof fn by_start_is_in_order<T: Owned + Copy>(events: [EventValue<T>]) {
  claim is_in_order(by_start(events))

  sources_are_in_order(events)
}

proof fn sources_are_in_order<T: Owned + Copy>(events: [EventValue<T>]) {
  claim is_gathered(by_start(events), events, sources(events))
  claim is_in_order(by_start(events)) and is_stable(by_start(events), sources(events))

  if events.last() is some(last) {
    others = events[..events.size - 1]
    sources_are_in_order(others)

    // The last event goes after those that start by its time, and before the rest.
    splits_in_two(by_start(others), last.start)
  }
}

// Any stable sort gives that order.
pub proof fn stable_sort_is_by_start<T: Owned + Copy>(sorted: [Event<T>], events: [Event<T>]) {
  require sorted.sorted(starts_before), keeps_ties(sorted, events, starts_before)
  claim identical(values(sorted), by_start(values(events)))

  from = sources(values(events))
  sources_are_in_order(values(events))
  gathered = from.map(source => events[source])
  prove identical(values(gathered), by_start(values(events)))

  keeps_ties_by_indexes(gathered, events, from, starts_before)
  stable_sorts_agree(sorted, gathered, events, starts_before)
}
