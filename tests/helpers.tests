import timelines { Event }

pub fn outline(events: [Event<Char>]) -> Text {
  events.map(event => "{event.payload} {event.start}..{event.end}").join(", ")
}
