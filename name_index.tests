import random

import ./tests/random_trees { Numbers, build, random_tree, random_trim, with_names }
import ./timelines { Part, gap, leaf, sequence }

fn index_of(outline: Part<Text>) -> NameIndex { NameIndex(layout.lay_out(outline)) }

// Where "a" can be in this part, if it follows another "a" at 0.
fn reach_of(part: Part<Text>) -> Reach {
  index = index_of(sequence([leaf<Text>("a", "0"), part]))
  :fork(_, late) = index.branches[index.roots["a"]].kind else panic("there are two")
  index.branches[late].reach
}

fn blink() -> Part<Text> { sequence<Text>([gap("1"), leaf("a", "2"), leaf("b", "7")]) }

test "a branch reaches from its first playing to its last, through any number of repeats" {
  var part = blink().repeated(1000).reversed().repeated(1000)
  for _ in 0..each(0, 500) { part = part.repeated(1) }

  expect reach_of(part).span == Span.open("7", "9999999")
  expect reach_of(part).last_start == "9999997"
}

test "a name has no branch in the loops that only lead to its sections" {
  var part = sequence(List.filled_by(100, at => leaf("cue {at}", "1")))
  for _ in 0..100 { part = part.repeated(2) }

  expect index_of(part).branches.size == 100
  expect index_of(sequence([part, part])).branches.size == 500
}

test "a branch doesn't reach into the gaps that a trim cuts into" {
  blinks = sequence([blink(), blink()]).repeated(1000)
  var deep = blinks, cut = blinks, with_breaks = blinks
  for _ in 0..60 { deep = deep.repeated(1) }
  for _ in 0..60 { with_breaks = with_breaks.repeated_with_break(2, blink()) }
  for _ in 0..4 { cut = cut.repeated(2).trimmed("0", "100") }

  reach = reach_of(each(blinks, deep, cut, with_breaks).trimmed("4", "50"))
  expect reach.span.first.time == "7" and reach.last_start == "37"
}

test "a section that a trim hides in every pass isn't in its name's tree" {
  index = index_of(sequence([blink().repeated(3).trimmed("3", "11"), blink()]))
  expect index.branches[index.roots["a"]].kind is :section(_, _)
}

test "a branch reaches just to the last break, through any number of repeats with breaks" {
  var part = gap<Text>("100").repeated_with_break(3, blink())
  for _ in 0..each(0, 500) { part = part.repeated_with_break(1, blink()) }

  expect reach_of(part).span == Span.open("101", "213") and reach_of(part).last_start == "211"
}

test "a branch doesn't reach into the gap where a trim cuts a repeat with a break" {
  reach = reach_of(blink().repeated_with_break(1000, blink()).trimmed("4", "49"))
  expect reach.span == Span.open("7", "39")
}

test "a branch reaches just from its first playing to its last, however it's cut" (seed: u64) {
  var rng = random.new(seed)
  pass = with_names(edit rng, random_tree(edit rng, each(Numbers.all), 3), names: 1)
  looped = build(random_trim(edit rng, :repeat(pass, 1 + rng.below(3))))

  // The marker is a namesake outside the loop, and the gap keeps it apart from the others.
  turned = if rng.below(2) == 0 { looped } else { looped.reversed() }
  timeline = sequence<Int>([gap<Int>("0").named("0"), gap("1"), turned]).resolve()
  index = NameIndex(timeline.sections.nodes)
  playings = timeline.playings()[1..]
  :fork(_, late) = index.branches[index.roots["0"]].kind else {
    expect playings.is_empty()
    return
  }

  var times = Span.of_event(playings[0].start, playings[0].end)
  for playing in playings {
    times = times.hull(Span.of_event(playing.start, playing.end))
  }

  reach = index.branches[late].reach
  expect reach.span == times and reach.last_start == playings[playings.size - 1].start
}
