// Edits a clip by cuts, each time using the result of the edit before. If an edit doubled the cost
// of resolving, these would run out of time or memory.

import timelines { Event, Ratio, leaf }

import ./helpers { inserted, removed }

fn times<T: Owned + Copy>(event: Event<T>) -> Text {
  "{event.start}..{event.end}, locally {event.local_start}..{event.local_end}"
}

test "a clip can have dozens of inserts, and a path into what's trimmed away has its length" {
  var part = leaf(0, "600")
  for k in 1..=50 { part = inserted(part, Ratio(10 * k), leaf(k, "1")) }

  timeline = part.resolve()
  events = timeline.events()
  expect timeline.length() == "650" and events.size == 101
  expect timeline.at("255").map(one => (one.event.payload, one.local_time, times(one.event)))
    == [(0, "230", "251..260, locally 226..235")]
  expect times(events[100]) == "501..650, locally 451..600"
  expect timeline.length_of([0]) == "500" and timeline.length_of([2]) == "149"
  expect timeline.length_of([2, 0, 0]) == "490" and timeline.length_of([2, 0, 0, 0]) == "648"
  expect timeline.length_of([2, 0, 3]) is none
}

test "a named clip can have hundreds of removals" {
  var part = leaf(0, "10000").named("film")
  for k in 1..=300 { part = removed(part, Ratio(10 * k), Ratio(10 * k + 1)) }

  timeline = part.resolve()
  playings = timeline.playings()
  expect timeline.length() == "9700" and timeline.events().size == 301 and playings.size == 301
  expect timeline.next_playing("film", "1234").map(times) == "1240..1250, locally 1364..1374"
  expect times(playings[300]) == "3000..9700, locally 3300..10000"
}
