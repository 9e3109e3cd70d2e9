// What a timeline answers with.

import ./ratio { Ratio }
import ./rational { Rational }

// One time that a leaf plays. It's active from `start` until just before `end`.
pub data Event<T: Owned + Copy> {
  payload: T,

  // These are on the timeline's clock, after any trims.
  start: Ratio,
  end: Ratio,

  // What the leaf's own clock shows at `start` and `end`. Untrimmed, it goes from 0 to `duration`,
  // or the other way in reverse.
  local_start: Ratio,
  local_end: Ratio,
  duration: Ratio,

  // There's one for each repeat around the leaf, from the outermost inward.
  passes: List<Pass>,
}

// An event as claims see it, with numbers in place of Ratios.
internal spec data EventValue<T: Owned + Copy> {
  payload: T,
  start: Rational,
  end: Rational,
  local_start: Rational,
  local_end: Rational,
  duration: Rational,
  passes: List<Pass>,
}

internal spec fn Event.value(self) -> EventValue<T> {
  EventValue {
    payload: @payload,
    start: @start.value(),
    end: @end.value(),
    local_start: @local_start.value(),
    local_end: @local_end.value(),
    duration: @duration.value(),
    passes: @passes,
  }
}

// The leaf's own clock moves evenly from `local_start` to `local_end`.
internal spec fn EventValue.local_time_at(self, time: Rational) -> Rational {
  rate = @local_end.minus(@local_start).over(@end.minus(@start))
  @local_start.plus(time.minus(@start).times(rate))
}

internal spec fn values<T: Owned + Copy>(events: [Event<T>]) -> [EventValue<T>] {
  events.map(event => event.value())
}

// One time through a repeat of `count` passes. The first has index 0, and so has the break that's
// written after it.
pub data Pass { index: Int, count: Int }

// A leaf that's playing at some instant, and what its own clock shows then.
pub data Active<T: Owned + Copy> { event: Event<T>, local_time: Ratio }

internal spec fn events_of<T: Owned + Copy>(active: [Active<T>]) -> [Event<T>] {
  active.map(one => one.event)
}

// Returns the local time as a share of the leaf's duration, from 0 to 1.
pub fn Active.progress(self) -> Ratio {
  claim result.value() == @local_time.value().over(@event.duration.value())

  @local_time.div(@event.duration)
}

internal fn Event.active_at(take self, time: Ratio) -> Active<T> {
  require @start.compare(time) <= 0, time.compare(@end) < 0
  proved require not time.is_below(@start), time.is_below(@end)
  claim identical(result.event, self)
  claim result.local_time.value() == @value().local_time_at(time.value())

  rate = @local_end.sub(@local_start).div(@end.sub(@start))
  local_time = @local_start.add(time.sub(@start).mul(rate))
  Active { event: self, local_time }
}
