import timelines { Event, Ratio, Timeline }

pub fn outline(events: [Event<Char>]) -> Text {
  events.map(event => "{event.payload} {event.start}..{event.end}").join(", ")
}

pub fn playing(timeline: Timeline<Char>, time: Ratio) -> Text {
  timeline.at(time).map(active => "{active.event.payload} at {active.local_time}").join(", ")
}
