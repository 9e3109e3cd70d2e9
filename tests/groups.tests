import timelines { Ratio, gap, leaf, parallel, sequence }
import ./printing { active_at, in_brief }

test "a sequence adds up its parts, and a parallel group lasts as long as its longest" {
  chord = parallel([leaf('b', "1/2"), leaf('c', "2")])
  timeline = sequence<Char>([leaf('a', "1/3"), gap("1/6"), chord]).resolve()
  expect timeline.length() == "5/2"
  expect timeline.length_of([]) == Ratio(5, 2)
  expect timeline.length_of([1]) == Ratio(1, 6)
  expect timeline.length_of([2]) == Ratio(2)
  expect timeline.length_of([2, 0]) == Ratio(1, 2)
}

test "a path that leads nowhere has no length" {
  timeline = sequence([leaf('a', "1")]).resolve()
  expect timeline.length_of([each(-1, 1, Int.max_value())]) is none
  expect timeline.length_of([0, 0]) is none
}

test "an empty group takes no time" {
  expect sequence<Char>([]).resolve().length() == "0"
  expect parallel<Char>([]).resolve().length() == "0"
}

test "a negative length is refused" {
  expect leaf('a', "-1/2") fails :negative_length(_)
  expect gap<Char>("-1") fails :negative_length(_)
}

test "events are listed by their starts, and then as they were written" {
  melody = sequence<Char>([leaf('a', "1/3"), gap("1/6"), leaf('b', "1/2")])
  timeline = parallel([melody, leaf('c', "2")]).resolve()
  expect in_brief(timeline.events()) == "a 0..1/3, c 0..2, b 1/2..1"
}

test "a window lists whole events, and not those that only touch it" {
  timeline = sequence([leaf('a', "1"), leaf('b', "1"), leaf('c', "1")]).resolve()
  expect in_brief(timeline.events_in("1", "2")) == "b 1..2"
  expect in_brief(timeline.events_in("-5", "3/2")) == "a 0..1, b 1..2"
  expect timeline.events_in("3", "9").is_empty()
  expect timeline.events_in("1/2", "1/2").is_empty()
  expect timeline.events_in("2", "1") fails :ends_before_start(_, _)
}

test "a marker on the boundary of two windows is in the later one" {
  timeline = sequence([leaf('a', "1"), leaf('!', "0")]).resolve()
  expect in_brief(timeline.events()) == "a 0..1, ! 1..1"
  expect in_brief(timeline.events_in("0", "1")) == "a 0..1"
  expect in_brief(timeline.events_in("1", "2")) == "! 1..1"
}

test "a tree can be as deep as it is long" {
  var part = leaf('a', "1")
  for _ in 0..100_000 { part = sequence<Char>([gap("1"), part]) }

  expect in_brief(part.resolve().events()) == "a 100000..100001"
}

test "an instant finds each active leaf, with its own local time" {
  melody = sequence([leaf('a', "1/3"), leaf('b', "2/3")])
  active = parallel([melody, leaf('c', "2")]).resolve().at("1/2")
  expect active.map(one => "{one.event.payload} {one.local_time} {one.progress()}")
    == ["c 1/2 1/4", "b 1/6 1/4"]
}

test "an instant on a boundary belongs to the later part" {
  timeline =
    sequence([leaf('a', "0.1"), leaf('b', "0.2"), leaf('!', "0"), leaf('c', "1")]).resolve()
  expect active_at(timeline, "0") == "a at 0"
  expect active_at(timeline, "0.299") == "b at 199/1000"
  expect active_at(timeline, "0.3") == "c at 0"
  expect active_at(timeline, "1.3") == "" and active_at(timeline, "-0.001") == ""
}

// Bisecting takes well under a second. Scanning would look at billions of parts, even to find the
// first or the last, and the test would run out of time.
test "a question bisects a sequence" {
  size = 100_000
  timeline = sequence(List.filled_by(size, at => leaf(at, "1"))).resolve()
  for at in 0..size by 5 {
    expect timeline.at(Ratio(at)).map(active => active.event.payload) == [at]
    expect timeline.events_in(Ratio(at), Ratio(at + 1)).map(event => event.payload) == [at]
  }
}
