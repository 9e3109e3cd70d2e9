// A tree of Parts that's laid out and indexed, and so is ready for questions about its leaves.

import ./event { Active, Event, EventValue, events_of }
import ./layout { Node }
import ./listing { lists }
import ./ratio { Ratio }
import ./rational { integer }
import ./search
import ./sounding { Indexes }
import ./span { Span }
import ./span_value { SpanValue }
import ./timelines { Part }
import ./unrolling

pub type Track<T: Owned + Copy> { pub readonly nodes: List<Node<T>>, indexes: Indexes }
  claim @nodes.size > 0 and layout.is_laid_out(@nodes) and sounding.are_indexes(@nodes, @indexes)

// The events that `window` catches when everything is unrolled, before they're sorted.
pub spec fn Track.unrolled(self, window: SpanValue) -> [EventValue<T>] {
  unrolling.all_caught(@nodes, window)
}

pub spec fn Track.all_time(self) -> SpanValue { unrolling.all_time(@nodes) }

// A narrower window only leaves events out.
pub proof fn a_window_filters<T: Owned + Copy>(track: Track<T>, window: SpanValue) {
  spec (nodes, all_time) = (track.nodes, track.all_time())

  claim identical(
    track.unrolled(window),
    track.unrolled(all_time).filter(event => window.catches(event.start, event.end)),
  )

  unrolling.a_window_filters(
    nodes,
    window,
    all_time,
    unrolling.visit_to(nodes, layout.root, integer(0), all_time, []),
    0,
  )
}

pub fn Track.new(whole: Part<T>) -> Track<T> {
  claim result.length().value() == whole.natural_length.value()

  nodes = layout.lay_out(whole)
  indexes = sounding.index_groups(nodes)
  Track { nodes, indexes }
}

pub fn Track.length(self) -> Ratio { @nodes[layout.root].length }

pub fn Track.events(self) -> List<Event<T>> {
  claim lists(result, @unrolled(@all_time()))

  @events_in(Span.closed(Ratio(0), @length()))
}

pub fn Track.events_in(self, window: Span) -> List<Event<T>> {
  claim lists(result, @unrolled(window.value()))

  search.events_in(@nodes, @indexes, window)
}

pub fn Track.at(self, time: Ratio) -> List<Active<T>> {
  claim lists(events_of(result), @unrolled(SpanValue.instant(time.value())))
  claim every one in result {
    one.local_time.value() == one.event.value().local_time_at(time.value())
  }

  var active = List<Active<T>>()
  covering = @events_in(Span.instant(time))
  spec (all, instant) = (covering, SpanValue.instant(time.value()))
  proof a_window_filters(self, instant)
  prove every found in all { instant.catches(found.start.value(), found.end.value()) }
  for at, found in take covering {
    // Each event is kept, in its place.
    invariant identical(events_of(active), all[..at])

    proof span_value.what_an_instant_catches(time.value(), found.start.value(), found.end.value())

    // allow(slow-guard): it's two comparisons, which check that the event covers the instant.
    active.push(found.active_at(time))
  }

  active
}
