# timelines

This is a Stet package for things that are built from parts that play one after another or together,
such as animations, lighting cues and workout plans. You describe a tree of sequences, parallel
groups, repeats, reversals, trims, speed changes and flexible gaps, and the package works out the
exact times. You can then list the events in any window, or ask what's active at an instant, and it
answers without unrolling the repeats. Parts can be named, so that a timer can show its round, or a
lighting desk can skip to Act 2.

This page shows how to use it, then gives its [speed and limits](#speed-and-limits), and ends with
[what's proved](#whats-proved) and [what's only tested](#whats-only-tested).

## Getting started
In your own project, run `stet add PATH/TO/THIS/FOLDER local/timelines`. Then save this program as
src/main.stet. It builds a part, resolves that into a timeline, and asks two questions.

```stet
import local/timelines { flexible_gap, leaf, sequence }

fn main() {
  // A lamp fades up, fades down twice as fast, and waits for the rest of 5 seconds.
  fade = leaf("fade", "3/2")
  pulse = sequence<Text>([fade, fade.reversed().at_speed("2"), flexible_gap()]).fitted("5")
  show = pulse.repeated(1_000_000_000).resolve()

  for event in show.events_in("5", "10") {
    Console.print("{event.payload} from {event.start} to {event.end}")
  }

  for active in show.at("4000000002") {
    pass = active.event.passes[0]
    Console.print("{active.event.payload} at {active.local_time}, in pass {pass.index}")
  }
}
```

`stet run src/main.stet` prints:

```text
fade from 5 to 13/2
fade from 13/2 to 29/4
fade at 1/2, in pass 800000000
```

A gap has no payload to infer a type from, so name the type on the group around it, as in
`sequence<Text>`. [demo/main.stet](demo/main.stet) is a longer example, which plans a workout.

## Times
A time is a `Ratio`, an exact fraction of any size, in whatever unit you like. Write one as a
literal (`"3"`, `"7/2"` or `"0.125"`), as `Ratio(frame, 60)`, or read it with `Ratio.parse(text)`.
It has `add`, `sub`, `mul`, `div`, `neg`, `compare`, `min`, `max`, `sign`, `floor` and `to_float`.
A literal can be any text that `Ratio.parse(text)` reads, and other text is refused when you build.

## Building a `Part<T>`
The payload `T` is any type that can be copied. A call that makes no sense, such as a negative
length, fails with a `Problem`.

| Call | What it plays |
|-|-|
| `leaf(payload, duration)` | The payload. With a duration of 0 it's a *marker*, which is listed but is never active. |
| `gap(length)` | Nothing. |
| `flexible_gap(weight = "1")` | Nothing, for its share of the spare time. |
| `sequence(parts)` | The parts, one after another. |
| `parallel(parts)` | The parts, starting together, for as long as the longest. |
| `part.repeated(count)` | The part, `count` times. Each is a *pass*. |
| `part.repeated_with_break(count, between)` | The same, with the *break* `between` after each pass but the last. |
| `part.reversed()` | The part backward. Local times and passes count down. |
| `part.at_speed(factor)` | The part, `factor` times as fast. |
| `part.trimmed(from, to)` | The part from `from` until just before `to`, which have to be within it. |
| `part.fitted(length)` | The part in exactly `length`. Its flexible gaps stretch, or else silence follows it. It fails if the part is longer. |
| `part.named(name)` | The same, as a *section*. No length, event, path or share of spare time is changed. |

To cut a part in two, trim it from 0 to the cut, and from the cut to its end. Each marker is then in
just one piece, since a trim that starts where it ends keeps nothing. But a part whose natural
length is 0 can't be cut in two: its only trim, from 0 to 0, is the whole of it, with all its
markers.

To *edit* a clip, make a sequence of its pieces, leaving some out or putting others between them, and
then do the same to the result.

Spare time comes from `fitted`, or from a parallel group, which offers its whole length to each of
its parts. It reaches flexible gaps at any depth, except inside a part that's already fitted or
trimmed. A flexible gap that it doesn't reach takes no time. `part.natural_length` is the length
with no spare time.

## Asking a `Timeline<T>`
`part.resolve()` returns a timeline, which starts at time 0 and answers these questions.

| Call | What it returns |
|-|-|
| `length()` | The whole length. |
| `length_of(path)` | The length of one part, such as `[2, 0]` for the first part of the third. A repeat, a trim or a fit has one part, but a repeat's break is its second. A reversal, a speed or a name adds no step. |
| `events()` | Every event, in order of their starts. |
| `events_in(from, to)` | The events that play from `from` until just before `to`, uncut. |
| `at(time)` | Each active leaf's `event`, with its `local_time` and its `progress()` from 0 to 1. |

An `Event` has the `payload`, its `start` and `end`, the leaf's own `local_start`, `local_end` and
`duration`, and `passes`: the `index` (from 0) and `count` of each repeat around it, outermost first.
Events that start together are in a sequence's or a repeat's order of play, and in a parallel
group's order of writing.

## Sections
Any part, even a gap, can be named. A name is any text, even an empty one, and is compared exactly.
Sections may nest and share a name, and a part that's named twice has the later name around the
earlier.

```stet
import local/timelines { flexible_gap, leaf, sequence }

fn main() {
  round = sequence<Text>([leaf("squat", "30"), flexible_gap<Text>().named("rest")]).named("round")
  workout = round.repeated(3).fitted("150").resolve()

  // Prints "round until 100" and "rest until 100".
  for active in workout.playings_at("85") {
    Console.print("{active.event.payload} until {active.event.end}")
  }

  // Prints "the next round is at 100".
  if workout.next_playing("round", "85") is some(next) {
    Console.print("the next round is at {next.start}")
  }
}
```

Each time that a section plays is a `Playing`, which is an `Event` with the name for its payload.
Playings are never among a timeline's events.

| Call | What it returns |
|-|-|
| `playings()` | Every playing, in order of their starts. Among those that start together, a section comes before those inside it, and otherwise the order is as for events. |
| `playings_in(from, to)` | The playings in a window, as `events_in` has events. |
| `playings_at(time)` | Each active playing, with its `local_time` and its `progress()`. |
| `next_playing(name, time)` | The first of `playings()` that has the name and starts after `time`, or none. |
| `previous_playing(name, time)` | The last that has the name and starts before `time`, or none. |

- A playing covers its whole part, with its gaps and its spare time. In a parallel group, that may
  be less than the group.
- Its clock and its `duration` are those of the part as it was named. So a speed or a reversal
  outside the name acts as on a leaf, and one inside it leaves the clock running forward at the
  ordinary rate.
- Trims cut a playing as they cut an event, and a section that takes no time is like a marker.
- The last two calls are *skips*. They go by starts after trims, and `time` can be outside the
  timeline.

## Breaks
A repeat can have a *break*, which is a part of any kind that plays between each pass and the next.

```stet
import local/timelines { gap, leaf }

fn main() {
  // 3 sets, with 10 seconds between them, so it lasts 110.
  set = leaf<Text>("squat", "30").named("set")
  rest = gap<Text>("10").named("rest")
  exercise = set.repeated_with_break(3, rest).resolve()

  // Prints "set 1 of 3 at 0", "rest 1 of 3 at 30", "set 2 of 3 at 40", "rest 2 of 3 at 70" and
  // "set 3 of 3 at 80".
  for playing in exercise.playings() {
    pass = playing.passes[0]
    Console.print("{playing.payload} {pass.index + 1} of {pass.count} at {playing.start}")
  }
}
```

- A count of n plays n passes and n - 1 breaks. With 1 only the part plays, and with 0 nothing does.
- It's one repeat, so it adds one pass, with count n, to each event and playing inside it. What's in
  a break has the index of the pass that's written before it, and keeps that index in reverse.
- Spare time is shared among the passes and breaks that play, so a flexible gap as the break spreads
  the passes out evenly.
- In a path, step 0 is the part and step 1 is the break. Each gives the length of a single one. If
  it never plays, that's its length with no spare time.

## Speed and limits
No question expands a repeat to reach the passes that it's about, whatever the count, and whether or
not it has a break. A question divides to find a repeat's pass, and bisects a sequence. In a
parallel group it looks up the parts that are playing, which a part is from its first event to its
last, and not in the gaps at its start or its end. Sections are kept apart from leaves, so neither
slows down questions about the other, and each name has its own index.

| Job | Usual time |
|-|-|
| Resolving | About a microsecond for each part |
| Resolving 1,000 edits, which leaves out what the trims hide | About 0.2 seconds, in a few megabytes |
| An instant among a million events | About 2 microseconds |
| An instant in a *sheet* of 100,000 cues side by side, written in any order | A few microseconds |
| An instant or a window of sections | The same as for events, with the same limits |
| A skip among 100,000 cues, written in any order, however far it goes | About 6 microseconds |

The rest of this section has all the known limits, and the cases that cost more.

**Numbers and payloads**
- A denominator or a divisor of 0 panics, and `Ratio.parse` returns none for one.
- `Ratio.parse` returns none for a number of more than 5,000 digits, which a few thousand different
  tempos can reach. To read back a time that you printed, pass `max_digits: system.no_limit`.
- Times grow longer with each different tempo in a sequence. With 3,000 tempos such as 123.456 beats
  a minute, resolving takes about a second, and listing takes about 4.
- Each event gets a copy of its payload, so put a large one in a `Frozen`. All the events of an
  answer have to fit in memory.

**Resolving**
- Resolving counts a part again for each place where it plays, so use `repeated` where you can.
- A parallel group gets an index if it has more than 16 parts side by side, counting those of the
  groups inside it, and then takes two or three times as long to resolve. A long chain of trims
  within trims, in such a group, takes about 8 times as long.
- With names on most parts, resolving takes three to seven times as long. A chain of thousands of
  repeats within repeats, each with a name, takes up to 25 microseconds a level, which is 20 to 70
  times as long.

**Edits**
- Each piece of an edited clip is followed down through the earlier edits, so the time grows with
  the square of their number, and 3,000 take a second or two.
- Each piece also glances at the parts of any group that it's cut from. So 300 edits take half a
  second in a sequence of 100,000 parts, and 2 or 3 seconds in a sheet of 100,000 cues.
- If the result of every edit is named or repeated, the memory grows with the square too, since each
  piece is inside all the earlier ones. Then 300 edits take up to a second and 400 MB, and 900 named
  ones, which have 400,000 playings, take 5 seconds and 1.7 GB.
- Each piece of a repeat is another place where it plays, and may cost as much as a whole pass. So a
  clip that's repeated before every edit, and keeps all its passes, costs twice as much each time.

**Instants, windows and full lists**
- There's no limit on depth, but a question goes down through every level above what it finds.
- In a parallel group that's too small for an index, a question looks at every part, which takes
  about 0.2 microseconds for each.
- Where a trim cuts into a gap, a group's index looks for that gap up to 64 levels down, and each
  other trim on the way halves what's left of those. A deeper gap counts as playing, which changes
  no answer.
- A listing passes over the rest of a silent repeat after one whole pass, and one whole break if it
  has them. But if the repeat has events, it looks at the gaps in each pass and break too.
- A listing remembers which spans of a trim were silent. Where every level loops and cuts the one
  below, those can number the square of the depth. At 1,000 levels that takes about a second, or
  about a minute if each level also changes speed.

**Skips**
- A skip goes down through every repeat around its answer. It also looks at each repeat that plays
  the name both before and after the given time. A skip to a trim's cut through an outer repeat may
  look at every repeat that plays the name on both sides of that cut, so thousands of those can take
  milliseconds.
- A skip to a name that's in both a repeat's part and its break looks in both, and takes a few times
  as long.
- Where trims cut repeats, a name's index follows about seven of them, one inside another. Below
  that, a section that's trimmed away counts as playing, which changes no answer. In a timeline
  with edits, one trim may count once for each repeat that it cuts.

**Proving a program that uses it**
- In a project that adds this package, `stet prove` may stop at `Ratio.sign`'s claim, although
  that's proved in the package's own folder. The program still passes `stet check`, and runs.

## What's proved
The proofs cover calls that return, so they don't rule out a panic or a question that never ends.
Where a payload is involved, they use one such as Int or Text. Times count as the same if they're
the same number.

Resolving *lays out* your tree, which gives each part its final length and place. If the tree has
trims of large parts side by side, as edits do, it's first *pruned* to the pieces that play. The
proofs about questions and places are about the laid-out tree that results.

**Questions**
- An instant has exactly those events of `events()` that have started and not yet ended. So a
  boundary belongs to the later part. A window has exactly those that share some time with it, and
  the markers in it.
- `events()` has just what playing every laid-out part, pass by pass, would give. So no shortcut or
  index loses or doubles an event. [unrolling.stet](unrolling.stet) defines that *unrolled* list.
- Events are in order of their starts, and an instant or a window keeps the order of `events()`.
  This assumes that comparing two of the starts returns, as it does unless they're too large for
  memory.
- An active leaf's `local_time` moves evenly from its event's `local_start` to its `local_end`, and
  `progress()` is that divided by the leaf's whole duration.
- Those four points also hold for playings.
- If a skip finds a playing, it starts strictly after the given time, or for the previous one,
  strictly before it.
- Among one sequence's boundaries, or one repeat's passes of some length, an instant finds just the
  part that has started and not yet ended. In a sequence of n parts, that takes two searches of at
  most 1 + log2(n) comparisons each.

**Lengths and places**
- A part's natural length is the sum of a sequence's parts, the longest of a parallel group's, and
  so on for each call, and a timeline is as long as the part that it was resolved from.
- No length that's laid out is negative. A sequence's parts meet exactly, from its start to its end,
  and so do a repeat's passes.
- A part that can stretch fills its parallel group exactly, and no part is longer than its group.
  Apart from speeds, no part is squeezed, and one that can't stretch keeps its natural length.
- A repeat with a break has n passes and n - 1 breaks. It starts and ends with a pass, and has just
  one break between each pass and the next. They meet exactly, and each plays whole, unless a trim
  cuts into the repeat or falls on one of its ends. A trim there can leave out a marker, such as one
  that closes the last pass.

**Parts and numbers**
- Reversing a part twice gives back the same part, and so the same events.
- Naming a part changes nothing in it but its names.
- If a part that takes some time is cut in two, each time from its start to its end is kept by
  exactly one of the two trims.
- Only these are refused: a negative length or count, a speed or weight that isn't positive, a
  window or trim that ends before it starts, a trim outside its part, and a fit that's too short.
- A Ratio's `add`, `sub`, `mul`, `div`, `compare` and `floor` are exact. Past 64 bits, that rests on
  a check in every call that a common factor leaves no remainder.

## What's only tested
Most of this is compared with a plain *model* that shares no code with the package, on random trees
with small times and with times past 64 bits.

- The laid-out tree is the one that you wrote. The model checks which payload goes where, counts,
  directions, where a trim cuts and which markers it keeps, and which part a path names.
- The unrolled list is what this page describes. The model checks its times, local times and passes,
  and the order of events that start together.
- Spare time is split among gaps by their weights, `fitted` passes its spare time on, and the parts
  that can stretch are just those with a flexible gap that it reaches. The model checks these.
- Pruning changes no answer, no share of spare time and no path's length. The model checks trees
  with a few edits, and another test compares a hundred edits with a plain list of frames.
- A repeat with a break has the part, the break and the count that you gave it. The model checks
  this, and another test compares each pass and break with its part played alone.
- The two pieces of a cut part play each marker once between them. A test compares them with the
  whole part.
- The playings are the sections that you named, with their times, clocks, passes and order, and
  names change no event or length. The model checks these, and another test checks that whenever a
  leaf is active, so is every section around it.
- A skip finds the nearest playing of its name whenever there is one. It's compared with the model,
  and with a scan of `playings()` on random trees of up to 13 levels of loops and cuts.
- Questions take their shortcuts. The tests use 2^126 passes, 24 levels of loops and cuts, and
  sequences and sheets of 100,000 parts, and they count a skip's steps and the nodes that each edit
  adds. Scripts list a million events, and allow a second for 10,000 questions or skips among
  100,000 cues, and a second for 1,000 edits. The other times on this page were measured by hand.
- Ratios are read and printed exactly, and kept in lowest terms, which `==` relies on. Their `min`,
  `max` and `to_float` are right, and a literal builds just when its text can be read.
- Each refusal gives the right `Problem`.

## Working on the package
`stet prove --thorough` checks the proofs, and `stet test --thorough --scripts` runs the tests and
the scripts in test/. [NOTES.md](NOTES.md) has the rules that a change must keep. Start reading at
[timelines.stet](timelines.stet), which has the calls for building parts and asking timelines.

The laws about several calls are in [proved.stet](proved.stet). Nothing there is ever run, and nor
is anything in rational.stet, span_value.stet, unrolling.stet, listing.stet or proofs/.
