// The ways that tests print events. This isn't a .tests file, since test/'s scripts use it too.

import timelines { Event, Ratio, Timeline }

// Prints each event's payload and times, as in "a 0..1, b 1..3".
pub fn in_brief<T: Owned + Copy + Shown>(events: [Event<T>]) -> Text {
  events.map(event => "{event.payload} {event.start}..{event.end}").join(", ")
}

// Prints every field, as in "a 4..5, locally 1..2 of 2, pass 0 of 3".
pub fn in_full<T: Owned + Copy + Shown>(event: Event<T>) -> Text {
  clock = "{event.local_start}..{event.local_end} of {event.duration}"
  passes = event.passes.map(pass => ", pass {pass.index} of {pass.count}").join("")
  "{event.payload} {event.start}..{event.end}, locally {clock}{passes}"
}

// Prints each active leaf's payload and local time, as in "a at 1/2, b at 0".
pub fn active_at<T: Owned + Copy + Shown>(timeline: Timeline<T>, time: Ratio) -> Text {
  timeline.at(time).map(active => "{active.event.payload} at {active.local_time}").join(", ")
}
