// Counts a skip's steps in random sheets, which are full of ties. No repeat has playings that start
// on both sides of the time that's asked about, and none plays on both sides of a cut. So a skip
// has nothing to look at but its answer.

import random { Rng }

import ./descent { Direction }
import ./name_index { NameIndex }
import ./ratio { Ratio }
import ./skip { Skip }
import ./tests/cue_parts { after_gap, beat }
import ./timelines { Part, Timeline, gap, parallel, sequence }

const sheet_size = 1000

// A name's tree then has 10 levels. A skip may walk down once from each of them, with two steps for
// each level on the way, and a few for the loops at the bottom.
const most_steps = 170

// A sheet is divided into zones of this length, and each repeat plays in just one.
const zone = 100
const zones = 4

// A part of a sheet, whose first playing starts at `from`, and whose last ends at `to`.
data Line { from: Int, to: Int, part: Part<Int> }

// Picks a time from `low` to `high`, which is often one of those.
fn random_time(edit rng: Rng, low: Int, high: Int) -> Int {
  [low, high, low + rng.below(high - low + 1), low + rng.below(high - low + 1)][rng.below(4)]
}

type Kind = cue | beats | with_breaks | trimmed | trimmed_in_a_gap | trimmed_in_a_beat

// It starts in one of the first `busy_zones`.
fn random_line(edit rng: Rng, kind: Kind, busy_zones: Int) -> Line {
  low = zone * rng.below(busy_zones)
  high = if kind is :cue { zone * zones } else { low + zone }
  from = random_time(edit rng, low, low + zone - 2)
  to = random_time(edit rng, from + 2, high)
  part = match kind {
    :cue => beat(to - from)
    :beats => beat(1).repeated(to - from)
    :with_breaks => beat(1).repeated_with_break(2, gap(Ratio(to - from - 2)))
    :trimmed => beat(1).repeated(1000).trimmed("0", Ratio(to - from))
    :trimmed_in_a_gap => sequence<Int>([beat(to - from - 1), beat(1), gap(Ratio(zone))])
      .repeated(2)
      .trimmed("0", Ratio(to - from + zone / 2))
    :trimmed_in_a_beat => beat(2 * zone).repeated(3).trimmed("1", Ratio(to - from + 1)).reversed()
  }

  Line { from, to, part }
}

// It has one or two kinds of line, which are written in order of some time or length, or in none.
fn random_sheet(edit rng: Rng) -> Part<Int> {
  kinds = List.filled_by(2, _ => Kind.all[rng.below(Kind.all.size)])
  busy_zones = 1 + rng.below(zones)
  var lines = List.filled_by(sheet_size, at => random_line(edit rng, kinds[at % 2], busy_zones))
  order = rng.below(5)
  lines.sort_by(line => [0, line.from, line.to, line.to - line.from, line.to % zone][order])
  if rng.below(2) == 0 { lines.reverse() }

  sheet = parallel(lines.map(line => after_gap(line.from, line.part)))
  sheet.fitted(Ratio(2 * zone * zones))
}

fn either_way(edit rng: Rng, part: Part<Int>) -> Part<Int> {
  if rng.below(2) == 0 { part } else { part.reversed() }
}

fn steps_of(timeline: Timeline<Int>, index: NameIndex, direction: Direction, time: Ratio) -> Int {
  root = index.roots.get("cue") else return 0
  var skip = Skip(timeline.sections.nodes, index, root, direction, time), steps = 0
  while skip.step() { steps += 1 }

  steps
}

fn expect_few_steps(part: Part<Int>) {
  timeline = part.resolve()
  index = NameIndex(timeline.sections.nodes)
  for edge in -1..=2 * zones + 1 {
    time = Ratio(edge * zone).sub("1/2")
    for direction in Direction.all {
      expect steps_of(timeline, index, direction, time) <= most_steps
    }
  }
}

test "a skip takes few steps, however the parts that aren't playing are written" (seed: u64) {
  set_time_limit(120s)
  var rng = random.new(seed)
  expect_few_steps(either_way(edit rng, random_sheet(edit rng)))
}

test "a skip takes few steps at a cut, however the parts around it are written" (seed: u64) {
  set_time_limit(120s)
  var rng = random.new(seed)
  from = rng.below(zones + 1)
  to = from + 1 + rng.below(2 * zones)
  looped = random_sheet(edit rng).repeated(2)
  cut = either_way(edit rng, looped.trimmed(Ratio(from * zone), Ratio(to * zone)))

  // If the cut is reversed then it keeps its end, and this keeps only that instant of it.
  end = cut.natural_length
  instant = sequence<Int>([cut, gap("1")]).trimmed(end, end.add("1"))
  expect_few_steps(if rng.below(5) == 0 { instant } else { cut })
}
