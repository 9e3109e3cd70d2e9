// Plans a 20-minute workout, in seconds, and asks it a few questions.

import timelines { Event, Part, Ratio, Timeline, flexible_gap, leaf, parallel, sequence }

fn workout() -> Part<Text> {
  warm_up = sequence<Text>([leaf("walk", "60"), leaf("jog", "120")])
  cool_down = warm_up.reversed().at_speed("3/2")

  // The rests take up whatever is left of the 20 minutes.
  rest = flexible_gap<Text>().named("rest")
  round =
    sequence<Text>([leaf("bell", "0"), leaf("squat", "5/2").repeated(12), rest]).named("round")
  exercises = sequence([warm_up, round.repeated(7), cool_down]).fitted("1200")

  music = leaf("song", "215").repeated(1_000_000).trimmed("30", "1230")
  parallel([exercises, music])
}

fn name_of(event: Event<Text>) -> Text {
  event.payload + event.passes.map(pass => " #{pass.index + 1}").join("")
}

// Returns what a timer shows of the sections, such as "Round 3, rest, 20 s left".
fn status(timeline: Timeline<Text>, time: Ratio) -> Text {
  labels = timeline.playings_at(time).map(active => match active.event.payload {
    "round" => "Round {active.event.passes[0].index + 1}"
    else => "{active.event.payload}, {active.event.end.sub(time)} s left"
  })

  labels.join(", ")
}

fn main() {
  timeline = workout().resolve()
  rest = timeline.length_of([0, 0, 1, 0, 2]) else panic("that's the path of the flexible gap")
  Console.print("It lasts {timeline.length()} s, and each rest lasts {rest} s.")

  Console.print("From 300 s to 315 s:")
  for event in timeline.events_in("300", "315") {
    Console.print("  {name_of(event)}, from {event.start} to {event.end}")
  }

  for second in [60, 445, 545, 1100] {
    Console.print("At {second} s:")
    shown = status(timeline, Ratio(second))
    if not shown.is_empty() { Console.print("  {shown}") }
    for active in timeline.at(Ratio(second)) {
      Console.print("  {name_of(active.event)}, at {active.local_time} of {active.event.duration}")
    }
  }

  if timeline.next_playing("round", "545") is some(round) {
    Console.print("From 545 s, the next round starts at {round.start} s.")
  }
}
