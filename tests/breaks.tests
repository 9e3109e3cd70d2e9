import random
import timelines { Event, Pass, Ratio, flexible_gap, gap, leaf, sequence }

import ./helpers { exercise }
import ./printing { in_brief, in_full }
import ./random_trees { Numbers, build, random_tree }

test "a break plays between each pass and the next, and is step 1 of a path" {
  timeline = exercise().resolve()
  expect timeline.length() == "110"
  expect timeline.events().map(in_full) == [
    "squat 0..30, locally 0..30 of 30, pass 0 of 3",
    "squat 40..70, locally 0..30 of 30, pass 1 of 3",
    "squat 80..110, locally 0..30 of 30, pass 2 of 3",
  ]
  expect timeline.length_of([0]) == "30" and timeline.length_of([1]) == "10"
  expect timeline.length_of([2]) is none
}

test "an instant in a break has the index of the pass before it" {
  timeline = exercise().resolve()
  expect timeline.at("35").is_empty()
  expect timeline.playings_at("35")
      .map(one => (one.event.payload, one.local_time, one.event.passes))
    == [("rest", "5", [Pass { index: 0, count: 3 }])]
  expect timeline.playings_at("40")
      .map(one => (one.event.payload, one.local_time, one.event.passes))
    == [("set", "0", [Pass { index: 1, count: 3 }])]
}

test "a break keeps its index in reverse" {
  playings = exercise().reversed().at_speed("2").resolve().playings()
  expect playings.map(in_full) == [
    "set 0..15, locally 30..0 of 30, pass 2 of 3",
    "rest 15..20, locally 10..0 of 10, pass 1 of 3",
    "set 20..35, locally 30..0 of 30, pass 1 of 3",
    "rest 35..40, locally 10..0 of 10, pass 0 of 3",
    "set 40..55, locally 30..0 of 30, pass 0 of 3",
  ]
}

test "a trim cuts a break as it does a pass" {
  playings = exercise().trimmed("35", "85").resolve().playings()
  expect playings.map(in_full) == [
    "rest 0..5, locally 5..10 of 10, pass 0 of 3",
    "set 5..35, locally 0..30 of 30, pass 1 of 3",
    "rest 35..45, locally 0..10 of 10, pass 1 of 3",
    "set 45..50, locally 0..5 of 30, pass 2 of 3",
  ]
}

test "one pass has no break, and with no passes nothing plays" {
  once = exercise(1).resolve()
  expect once.length() == "30" and in_brief(once.playings()) == "set 0..30"
  expect once.playings()[0].passes == [Pass { index: 0, count: 1 }]
  expect once.length_of([1]) == "10"

  nothing = exercise(0).resolve()
  expect nothing.length() == "0" and nothing.events().is_empty() and nothing.playings().is_empty()
  expect nothing.length_of([0]) == "30" and nothing.length_of([1]) == "10"
  expect exercise(-1) fails :negative_count(-1)
}

test "the last pass keeps its final marker, and doesn't get the break's first" {
  part = sequence<Text>([leaf("lift", "2"), leaf("done", "0")])
  between = sequence<Text>([leaf("bell", "0"), leaf("walk", "1")])
  expect part.repeated_with_break(2, between).resolve().events().map(in_full) == [
    "lift 0..2, locally 0..2 of 2, pass 0 of 2",
    "done 2..2, locally 0..0 of 0, pass 0 of 2",
    "bell 2..2, locally 0..0 of 0, pass 0 of 2",
    "walk 2..3, locally 0..1 of 1, pass 0 of 2",
    "lift 3..5, locally 0..2 of 2, pass 1 of 2",
    "done 5..5, locally 0..0 of 0, pass 1 of 2",
  ]
}

test "each repeat with a break adds one pass to what's inside it" {
  inner = leaf('a', "2").repeated_with_break(2, leaf('b', "1"))
  timeline = inner.repeated_with_break(2, leaf('c', "4")).resolve()
  expect timeline.length() == "14"
  expect timeline.events().map(in_full) == [
    "a 0..2, locally 0..2 of 2, pass 0 of 2, pass 0 of 2",
    "b 2..3, locally 0..1 of 1, pass 0 of 2, pass 0 of 2",
    "a 3..5, locally 0..2 of 2, pass 0 of 2, pass 1 of 2",
    "c 5..9, locally 0..4 of 4, pass 0 of 2",
    "a 9..11, locally 0..2 of 2, pass 1 of 2, pass 0 of 2",
    "b 11..12, locally 0..1 of 1, pass 1 of 2, pass 0 of 2",
    "a 12..14, locally 0..2 of 2, pass 1 of 2, pass 1 of 2",
  ]
}

test "passes and breaks that take no time are in order of play" {
  part = leaf('a', "0").repeated_with_break(2, leaf('b', "0"))
  expect part.resolve().events().map(in_full) == [
    "a 0..0, locally 0..0 of 0, pass 0 of 2",
    "b 0..0, locally 0..0 of 0, pass 0 of 2",
    "a 0..0, locally 0..0 of 0, pass 1 of 2",
  ]
  expect part.reversed().resolve().events().map(in_full) == [
    "a 0..0, locally 0..0 of 0, pass 1 of 2",
    "b 0..0, locally 0..0 of 0, pass 0 of 2",
    "a 0..0, locally 0..0 of 0, pass 0 of 2",
  ]
}

test "spare time is shared among the passes and the breaks that play" {
  spread = leaf('a', "1").repeated_with_break(3, flexible_gap())
  expect in_brief(spread.fitted("9").resolve().events()) == "a 0..1, a 4..5, a 8..9"

  late = sequence([flexible_gap(), leaf('a', "1")])
  both = late.repeated_with_break(2, flexible_gap("2")).fitted("6").resolve()
  expect in_brief(both.events()) == "a 1..2, a 5..6"

  once =
    late.repeated_with_break(1, sequence<Char>([gap("1"), flexible_gap()])).fitted("6").resolve()
  expect in_brief(once.events()) == "a 5..6" and once.length_of([0, 1]) == "1"
}

// This doesn't use the model, so it can't share a mistake in it.
test "each pass and each break plays whole, and they take turns with nothing between" (seed: u64) {
  var rng = random.new(seed)
  numbers = each(Numbers.all)
  sides = List.filled_by(2, _ => build(random_tree(edit rng, numbers, depth: 3)))
  count = 1 + rng.below(4)
  timeline = sides[0].named("0").repeated_with_break(count, sides[1].named("1")).resolve()
  turns = timeline.playings()
  expect turns.map(turn => turn.payload).join("") == "0" + "10".repeat(count - 1)

  var expected = List<Event<Int>>(), now = Ratio(0)
  for at, turn in turns {
    alone = sides[at % 2].resolve()
    expect turn.start == now and turn.end == now.add(alone.length())
    expected += alone.events().map(event => Event {
      ..event,
      start: event.start.add(now),
      end: event.end.add(now),
      passes: [Pass { index: at / 2, count }] + event.passes,
    })

    now = turn.end
  }

  expect timeline.events() == expected and timeline.length() == now
}

test "the last pass and the last break of the largest count are found without expanding the rest" {
  most = Int.max_value()
  forward = leaf('a', "2").named("a").repeated_with_break(most, leaf('b', "1").named("b"))
  is_reversed = each(false, true)
  timeline = (if is_reversed { forward.reversed() } else { forward }).resolve()
  end = timeline.length()
  expect end == Ratio(most).mul("3").sub("1")

  last = timeline.events_in(end.sub("3"), end.add("9"))
  indexes = if is_reversed { [0, 0] } else { [most - 2, most - 1] }
  expect last.map(event => (event.payload, event.passes[0].index))
    == [('b', indexes[0]), ('a', indexes[1])]
  expect timeline.at(end.sub("1")).map(active => active.event) == last[1..]
  expect timeline.previous_playing("b", end)?.passes == last[0].passes
  expect timeline.next_playing("a", end.sub("3"))?.passes == last[1].passes
  expect timeline.next_playing("b", end.sub("3")) is none
}

test "silent passes and breaks aren't expanded, wherever a window or a trim cuts them" {
  var silence = gap<Char>(Ratio(each(0, 1)))
  (count, between) = (each(2, Int.max_value()), gap<Char>(Ratio(each(0, 1))))
  for _ in 0..40 { silence = silence.repeated_with_break(count, between) }

  cut = Ratio(each(0..=3), 2).min(silence.natural_length.div("2"))
  (from, to) = (cut, silence.natural_length.sub(cut))
  expect silence.resolve().events_in(from, to).is_empty()
  expect silence.trimmed(from, to).resolve().events().is_empty()
}

test "silent passes don't hide the breaks, nor silent breaks the passes" {
  (sound, silence) = (leaf('a', "1"), gap<Char>("1"))
  expect in_brief(silence.repeated_with_break(4, sound).resolve().events())
    == "a 1..2, a 3..4, a 5..6"
  expect in_brief(sound.repeated_with_break(3, silence).resolve().events())
    == "a 0..1, a 2..3, a 4..5"
}

test "a pile of markers with breaks isn't expanded by a question that leaves them out" {
  marker = leaf('!', "0").named("!")
  pile = marker.repeated_with_break(Int.max_value(), marker)
  timeline = sequence([leaf('a', "1"), pile, leaf('b', "1")]).resolve()
  expect in_brief(timeline.events_in("0", "1")) == "a 0..1" and timeline.at("1").size == 1
  expect timeline.next_playing("!", "0").map(one => one.passes[0].index) == 0
  expect timeline.previous_playing("!", "2").map(one => one.passes[0].index) == Int.max_value() - 1
}

test "repeats with breaks can be nested to any depth" {
  (x, depth) = (leaf('a', "1").named("x"), 2000)
  var part = x
  for _ in 0..depth { part = x.repeated_with_break(2, part).reversed() }

  timeline = part.resolve()
  expect timeline.at(Ratio(depth)).map(active => active.event.passes.size) == [depth]
  expect timeline.next_playing("x", Ratio(depth - 1))?.start == Ratio(depth)
  expect timeline.previous_playing("x", Ratio(depth + 1))?.start == Ratio(depth)
}
