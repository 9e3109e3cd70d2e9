import timelines { Part, Playing, Ratio, gap, leaf, parallel, sequence }

import ./helpers { plan }

fn start_of(playing: Playing?) -> Ratio? { playing?.start }

test "a skip finds the nearest start that's strictly after a time, or strictly before it" {
  timeline = plan().resolve()
  expect timeline.next_playing("round", "109") == timeline.playings()[3]
  expect start_of(timeline.next_playing("round", "109")) == "110"
  expect start_of(timeline.next_playing("round", "110")) == "160"
  expect timeline.next_playing("round", "160") is none
  expect start_of(timeline.previous_playing("round", "110")) == "60"
  expect start_of(timeline.previous_playing("round", "1000")) == "160"
  expect start_of(timeline.next_playing("warm-up", "-1")) == "0"
}

test "a skip to a name that no section has finds nothing" {
  time = Ratio(each(-1, 0, 100, 1000))
  expect plan().resolve().next_playing("Round", time) is none
  expect leaf('a', "1").resolve().previous_playing("", time) is none
}

test "a skip goes by starts after trims" {
  timeline = plan().trimmed("100", "150").reversed().at_speed("2").resolve()
  expect timeline.next_playing("rest", "-1") == timeline.playings()[1]
  expect start_of(timeline.next_playing("rest", "-1")) == "0"
}

test "a skip finds the first or the last of a billion ticks that take no time" {
  ticks = gap<Char>("0").named("tick").repeated(1_000_000_000)
  timeline = sequence([ticks, leaf('a', "1")]).resolve()
  expect timeline.next_playing("tick", "-1").map(tick => tick.passes[0].index) == 0
  expect timeline.previous_playing("tick", "1").map(tick => tick.passes[0].index) == 999_999_999
}

test "a skip passes over billions of other names, and of namesakes that are trimmed away" {
  waits = gap<Char>("1").named("wait").repeated(1_000_000_000)
  cut = sequence([leaf('a', "1").named("finale"), leaf('b', "1")]).trimmed("1", "2")
  finale = leaf('c', "5").named("finale")
  timeline = sequence([waits, cut.repeated(1_000_000_000), finale]).resolve()
  expect start_of(timeline.next_playing("finale", "0")) == "2000000000"
  expect timeline.previous_playing("finale", "2000000000") is none
}

test "a marker at the end of one pass comes before a namesake at the start of the next" {
  pass = sequence([leaf('a', "1").named("x"), leaf('z', "0").named("x")])
  timeline = pass.repeated(3).resolve()
  expect timeline.next_playing("x", "0").map(one => one.duration) == "0"
  expect timeline.previous_playing("x", "3/2").map(one => one.duration) == "1"
}

test "playings that a trim makes start together are in the order that they were written" {
  late = sequence<Char>([gap("1"), leaf('a', "3").named("x")])
  timeline = parallel([late, leaf('b', "4").named("x")]).repeated(2).trimmed("2", "4").resolve()
  expect timeline.next_playing("x", "-1").map(one => one.duration) == "3"
  expect timeline.previous_playing("x", "1").map(one => one.duration) == "4"
}

test "a skip reaches the last of 2^126 passes" {
  most = Int.max_value()
  timeline = leaf('a', "1").named("x").repeated(most).repeated(most).resolve()
  last = timeline.previous_playing("x", timeline.length()) else panic("there are plenty")
  expect last.passes.map(pass => pass.index) == [most - 1, most - 1]
  expect timeline.next_playing("x", last.start.sub("1")) == last
  expect timeline.next_playing("x", last.start) is none
}
