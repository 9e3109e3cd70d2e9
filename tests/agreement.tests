// Compares the package with the model, on random trees.

import random { Rng }
import timelines { Active, Event, Problem, Ratio, Timeline }

import ./model { Played, Tree }
import ./plain_fraction { Fraction, earlier, later }
import ./printing { in_full }
import ./random_trees {
  Numbers, build, random_edits, random_scale, random_sheet, random_tree, random_trim, to_ratio,
  with_names,
}

// Prints one of the model's events as `in_full` does one of the package's.
fn played_in_full(played: Played) -> Text {
  clock = "{played.local_start}..{played.local_time(played.end)} of {played.duration}"
  passes = played.passes.map(((index, count)) => ", pass {index} of {count}").join("")
  "{played.label} {played.start}..{played.end}, locally {clock}{passes}"
}

fn active_in_full<T: Owned + Copy + Shown>(active: Active<T>) -> Text {
  "{in_full(active.event)} at {active.local_time}, which is {active.progress()}"
}

fn played_in_full_at(played: Played, time: Fraction) -> Text {
  local_time = played.local_time(time)
  "{played_in_full(played)} at {local_time}, which is {local_time.over(played.duration)}"
}

// Picks a time that's on an event's edge, or near one.
fn random_time(edit rng: Rng, numbers: Numbers, all: [Played]) -> Fraction {
  played = rng.choice(all) else return Fraction(rng.below(3))
  edge = if rng.below(2) == 0 { played.start } else { played.end }
  if rng.below(2) == 0 { return edge }
  edge.plus(Fraction(rng.below(15) - 7, 14).times(random_scale(edit rng, numbers)))
}

test "the full list has the model's events, in the same order" (seed: u64) {
  numbers = each(Numbers.all)
  var rng = random.new(seed)
  tree = random_tree(edit rng, numbers)
  timeline = build(tree).resolve()
  events = timeline.events()
  expect timeline.length() == to_ratio(tree.length())
  expect events.map(in_full) == tree.events().map(played_in_full)
  for at in 1..events.size { expect events[at - 1].start.compare(events[at].start) <= 0 }
}

// Compares windows and instants with the model's list, `all`, which may be of events or playings.
fn expect_questions_agree<T: Owned + Copy + Shown>(
  edit rng: Rng,
  numbers: Numbers,
  all: [Played],
  window: fn(Ratio, Ratio) -> List<Event<T>> fails Problem,
  instant: fn(Ratio) -> List<Active<T>>,
  tries: Int,
) {
  for _ in 0..tries {
    (a, b) = (random_time(edit rng, numbers, all), random_time(edit rng, numbers, all))
    (from, to) = (earlier(a, b), later(a, b))
    expect window(to_ratio(from), to_ratio(to)).map(in_full)
      == all.filter(played => played.is_within(from, to)).map(played_in_full)
    expect instant(to_ratio(a)).map(active_in_full)
      == all.filter(played => played.is_active(a)).map(played => played_in_full_at(played, a))
  }
}

fn expect_events_agree(edit rng: Rng, numbers: Numbers, tree: Tree, tries: Int) {
  (timeline, all) = (build(tree).resolve(), tree.events())
  expect timeline.events().map(in_full) == all.map(played_in_full)
  expect_questions_agree(
    edit rng,
    numbers,
    all,
    (from, to) => timeline.events_in(from, to),
    time => timeline.at(time),
    tries,
  )
}

test "a window has the events that overlap it, and an instant those that cover it" (seed: u64) {
  numbers = each(Numbers.all)
  var rng = random.new(seed)
  tree = random_tree(edit rng, numbers)
  expect_events_agree(edit rng, numbers, tree, tries: 10)
}

test "a wide group has the model's events, in full, in a window and at an instant" (seed: u64) {
  numbers = each(Numbers.all)
  var rng = random.new(seed)
  tree = random_sheet(edit rng, numbers)
  expect_events_agree(edit rng, numbers, tree, tries: 5)
}

test "every part has the model's length" (seed: u64) {
  numbers = each(Numbers.all)
  var rng = random.new(seed)
  tree = random_tree(edit rng, numbers)
  timeline = build(tree).resolve()
  for (path, length) in tree.measure(tree.length()) {
    expect timeline.length_of(path) == to_ratio(length)
  }
}

test "a tree that's edited by cuts has the model's events and lengths" (seed: u64) {
  var rng = random.new(seed)
  tree = random_edits(edit rng, each(Numbers.all))
  timeline = build(tree).resolve()
  expect timeline.events().map(in_full) == tree.events().map(played_in_full)
  for (path, length) in tree.measure(tree.length()) {
    expect timeline.length_of(path) == to_ratio(length)
  }
}

test "random trees do have times past 64 bits" {
  var rng = random.new(1)
  starts = List
    .filled_by(50, _ => random_tree(edit rng, :past_64_bits))
    .flat_map(tree => tree.events().map(played => played.start))
  expect starts.any(start => start.top.to_int() is none and start.bottom.to_int() is not none)
  expect starts.any(start => start.bottom.to_int() is none)
}

test "trims and windows cut a repeat in the model's way, wherever they fall" {
  (one, half) = (Fraction(1), Fraction(1, 2))
  pass: Tree = :sequence([each(Tree.leaf(0, one), :leaf(0, Fraction(0))), :gap(one)])
  repeat: Tree = :repeat(each(pass, :reverse(pass)), 3)
  halves = repeat.length().over(half).top.to_int() else panic("it's a small number")
  for from in 0..=halves {
    for to in from..=halves {
      // The gaps keep the ends of the timeline from cutting the passes as the trim does.
      trim: Tree = :trim(repeat, Fraction(from, 2), Fraction(to, 2))
      tree: Tree = :sequence([:gap(Fraction(2)), trim, :gap(Fraction(2))])
      expect build(tree).resolve().events().map(in_full) == tree.events().map(played_in_full)

      within =
        repeat.events().filter(played => played.is_within(Fraction(from, 2), Fraction(to, 2)))
      expect build(repeat).resolve().events_in(Ratio(from, 2), Ratio(to, 2)).map(in_full)
        == within.map(played_in_full)
    }
  }
}

type Shape = tree | sheet | edits

fn random_named(edit rng: Rng, shape: Shape, numbers: Numbers, names: Int) -> Tree {
  tree = match shape {
    :tree => random_tree(edit rng, numbers)
    :sheet => random_sheet(edit rng, numbers)
    :edits => random_edits(edit rng, numbers)
  }

  with_names(edit rng, tree, names)
}

test "the playings are the model's, in full, in a window and at an instant" (seed: u64) {
  numbers = each(Numbers.all)
  var rng = random.new(seed)
  tree = random_named(edit rng, each(Shape.all), numbers, names: 60)
  (timeline, all) = (build(tree).resolve(), tree.playings())
  expect timeline.playings().map(in_full) == all.map(played_in_full)
  expect_questions_agree(
    edit rng,
    numbers,
    all,
    (from, to) => timeline.playings_in(from, to),
    time => timeline.playings_at(time),
    tries: 5,
  )
}

fn expect_skips_agree(timeline: Timeline<Int>, all: [Played], name: Int, time: Fraction) {
  namesakes = all.filter(played => played.label == name)
  expect timeline.next_playing("{name}", to_ratio(time)).map(in_full)
    == namesakes.first_where(played => time.is_below(played.start)).map(played_in_full)
  expect timeline.previous_playing("{name}", to_ratio(time)).map(in_full)
    == namesakes.last_where(played => played.start.is_below(time)).map(played_in_full)
}

test "a skip finds the playing that a scan of the model's does" (seed: u64) {
  numbers = each(Numbers.all)
  var rng = random.new(seed)
  names = 1 + rng.below(3)
  tree = random_named(edit rng, each(Shape.all), numbers, names)
  (timeline, all) = (build(tree).resolve(), tree.playings())
  times = List.filled_by(10, _ => random_time(edit rng, numbers, all))
  for time in times + [Fraction(-1), tree.length().plus(Fraction(1))] {
    expect_skips_agree(timeline, all, rng.below(names), time)
  }
}

test "a skip to a cut through a repeated sheet finds the model's playing" (seed: u64) {
  numbers = each(Numbers.all)
  var rng = random.new(seed)
  sheet = with_names(edit rng, random_sheet(edit rng, numbers), names: 1)
  tree = random_trim(edit rng, :repeat(sheet, 2))
  (timeline, all) = (build(tree).resolve(), tree.playings())
  for time in [Fraction(-1), tree.length()] + all.first_items(20).map(played => played.start) {
    expect_skips_agree(timeline, all, 0, time)
  }
}

test "naming changes no event, and no part's path or length" (seed: u64) {
  var rng = random.new(seed)
  plain = random_tree(edit rng, each(Numbers.all))
  tree = with_names(edit rng, plain, names: 60)
  (timeline, unnamed) = (build(tree).resolve(), build(plain).resolve())
  expect timeline.events().map(in_full) == tree.events().map(played_in_full)
  expect timeline.events().map(event => Event { ..event, payload: 0 })
    == unnamed.events().map(event => Event { ..event, payload: 0 })
  for (path, length) in plain.measure(plain.length()) {
    expect timeline.length_of(path) == to_ratio(length)
  }
}

// This doesn't use the model's playings, so it can't share a mistake in them.
test "whenever a leaf is active, so is every section around it" (seed: u64) {
  var rng = random.new(seed)
  timeline = build(random_named(edit rng, :tree, each(Numbers.all), names: 60)).resolve()
  for event in timeline.events().filter(event => event.start != event.end) {
    sections = timeline.playings_at(event.start).map(active => active.event)
    for name in 0..60 {
      if (event.payload & (1 << name)) == 0 { continue }
      expect sections.any(
        section => section.payload == "{name}"
          and event.end.compare(section.end) <= 0
          and section.passes == event.passes.first_items(section.passes.size)
      )
    }
  }
}

// Takes `length`, and has a marker at each end. All three of its leaves are named 0.
fn edged(label: Int, length: Int) -> Tree {
  lengths = [0, length, 0]
  :sequence(List.filled_by(3, at => Tree.named(:leaf(label + at, Fraction(lengths[at])), 0)))
}

test "trims cut passes and breaks in the model's way, wherever they fall" {
  forward: Tree = :repeat_with_break(edged(10, each(0, 1)), each(1..=3), edged(20, each(0, 1)))
  repeat = each(forward, :reverse(forward))
  halves = repeat.length().times(Fraction(2)).top.to_int() else panic("it's a small number")
  for from in 0..=halves {
    for to in from..=halves {
      tree: Tree = :repeat(:trim(repeat, Fraction(from, 2), Fraction(to, 2)), 2)
      (timeline, all) = (build(tree).resolve(), tree.playings())
      expect timeline.events().map(in_full) == tree.events().map(played_in_full)
      expect timeline.playings().map(in_full) == all.map(played_in_full)
      for time in -1..=2 * (to - from) + 1 {
        expect_skips_agree(timeline, all, 0, Fraction(time, 2))
      }
    }
  }
}
