// Edits a clip by cuts, each time using the result of the edit before. If an edit doubled the cost
// of resolving, these would run out of time or memory.

import random { Rng }
import timelines { Event, Part, Ratio, flexible_gap, gap, leaf, parallel, sequence }

import ./helpers { inserted, removed }
import ./printing { in_full }

fn total_time<T: Owned + Copy>(events: [Event<T>]) -> Ratio {
  var total = Ratio(0)
  for event in events { total = total.add(event.end.sub(event.start)) }

  total
}

test "a clip can have dozens of inserts, and a path into what's trimmed away has its length" {
  var part = leaf(0, "600")
  for k in 1..=50 { part = inserted(part, Ratio(10 * k), leaf(k, "1")) }

  timeline = part.resolve()
  events = timeline.events()
  expect timeline.length() == "650" and events.size == 101
  expect timeline.at("255").map(one => (one.local_time, in_full(one.event)))
    == [("230", "0 251..260, locally 226..235 of 600")]
  expect in_full(events[100]) == "0 501..650, locally 451..600 of 600"
  expect timeline.length_of([0]) == "500" and timeline.length_of([2]) == "149"
  expect timeline.length_of([2, 0, 0]) == "490" and timeline.length_of([2, 0, 0, 0]) == "648"
  expect timeline.length_of([2, 0, 3]) is none
}

test "a named clip can have hundreds of removals" {
  var part = leaf(0, "10000").named("film")
  for k in 1..=300 { part = removed(part, Ratio(10 * k), Ratio(10 * k + 1)) }

  timeline = part.resolve()
  playings = timeline.playings()
  expect timeline.length() == "9700" and timeline.events().size == 301 and playings.size == 301
  expect timeline.next_playing("film", "1234").map(in_full)
    == "film 1240..1250, locally 1364..1374 of 10000"
  expect in_full(playings[300]) == "film 3000..9700, locally 3300..10000 of 10000"
}

test "an edit in a sheet keeps the cues near its cut, however they're written" {
  waiting = sequence<Int>([gap("6"), leaf(1, "0"), leaf(2, "1")])
  cue = each(waiting, waiting.reversed(), waiting.at_speed("2"), waiting.named("cue"))
  sheet = parallel(List.filled(10, cue))
  whole = sheet.resolve()
  length = sheet.natural_length
  for time in 0..=7 {
    // Reversed, the first piece keeps its end, and so has a marker that's just at the cut.
    cut = Ratio(time).min(length)
    rejoined = inserted(sheet.reversed(), cut, gap("0")).reversed().resolve()
    markers = rejoined.events().filter(event => event.payload == 1)
    expect markers == whole.events().filter(event => event.payload == 1)
    expect total_time(rejoined.events()) == total_time(whole.events())
    expect total_time(rejoined.playings()) == total_time(whole.playings())
  }
}

// One unit of time from a leaf. Halfway through it, the leaf's clock shows `index` and a half.
data Frame { label: Int, index: Int }

// A part, beside a plain list of what it should show in each unit of time.
data Film { part: Part<Int>, frames: List<Frame?> }

fn shot(label: Int, length: Size) -> Film {
  Film {
    part: leaf(label, Ratio(length)),
    frames: List.filled_by(length, index => some(Frame { label, index })),
  }
}

// Inserts or removes a little, anywhere from the film's start to its end.
fn Film.edited(self, edit rng: Rng, label: Int) -> Film {
  at = rng.below(@frames.size + 1)
  if rng.below(2) == 0 {
    clip = shot(label, rng.below(3))
    frames = @frames[..at] + clip.frames + @frames[at..]
    return Film { part: inserted(@part, Ratio(at), clip.part), frames }
  }

  to = min(at + rng.below(3), @frames.size)
  Film { part: removed(@part, Ratio(at), Ratio(to)), frames: @frames[..at] + @frames[to..] }
}

// What's done to a film between one edit and the next. None of these plays a frame twice.
type Between = nothing | name | reversal | speed | fit | group | rotation | as_a_break

fn Film.after(self, between: Between, edit rng: Rng) -> Film {
  length = @part.natural_length
  match between {
    :nothing => self
    :name => Film { ..self, part: @part.named("take") }
    :reversal => Film { part: @part.reversed(), frames: @frames.reversed() }
    :speed => Film { ..self, part: sequence([@part.at_speed("3")]).at_speed("1/3") }
    :fit => Film {
      part: sequence<Int>([flexible_gap(), @part]).fitted(length.add("1")),
      frames: List<Frame?>.filled(1, none) + @frames,
    }
    :group => Film { ..self, part: parallel<Int>([gap("1"), @part]) }
    :rotation => {
      at = rng.below(@frames.size)
      part = @part.repeated(1000).trimmed(Ratio(at), length.add(Ratio(at)))
      Film { part, frames: @frames[at..] + @frames[..at] }
    }
    :as_a_break => Film { ..self, part: gap<Int>("0").repeated_with_break(2, @part) }
  }
}

test "after any hundred edits, a film shows the frames that a list of them has" (seed: u64) {
  set_time_limit(120s)
  var rng = random.new(seed), film = shot(0, 300)
  usual = Between.all[rng.below(Between.all.size)]
  for label in 1..=100 {
    between = if rng.below(4) == 0 { Between.all[rng.below(Between.all.size)] } else { usual }
    film = film.edited(edit rng, label).after(between, edit rng)
  }

  timeline = film.part.resolve()
  expect timeline.length() == Ratio(film.frames.size)
  for _ in 0..10 {
    at = rng.below(film.frames.size)
    shown = timeline.at(Ratio(2 * at + 1, 2)).map(one => (one.event.payload, one.local_time))
    expect shown == film.frames[at..=at]
      .filter_map(frame => frame)
      .map(frame => { (frame.label, Ratio(2 * frame.index + 1, 2)) })
  }
}
