import timelines { Event, Part, Playing, Ratio, Timeline, flexible_gap, leaf, sequence }

pub fn outline(events: [Event<Char>]) -> Text {
  events.map(event => "{event.payload} {event.start}..{event.end}").join(", ")
}

pub fn playing(timeline: Timeline<Char>, time: Ratio) -> Text {
  timeline.at(time).map(active => "{active.event.payload} at {active.local_time}").join(", ")
}

pub fn spans(playings: [Playing]) -> Text {
  playings.map(one => "{one.payload} {one.start}..{one.end}").join(", ")
}

fn round() -> Part<Text> {
  sequence<Text>([leaf("squat", "30"), flexible_gap<Text>().named("rest")]).named("round")
}

pub fn plan() -> Part<Text> {
  sequence([leaf<Text>("jog", "60").named("warm-up"), round().repeated(3)]).fitted("210")
}
