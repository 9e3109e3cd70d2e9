# timelines

A Stet package for animations, lighting cues and workout plans. It resolves a tree of sequences,
parallel groups, repeats, reversals, trims, speed changes and flexible gaps into exact times. It
then lists the events in any window, or finds what's active at an instant, without unrolling it.

Add it with `stet add PATH/TO/THIS/FOLDER local/timelines`, and then:

```stet
import local/timelines { flexible_gap, leaf, sequence }

fn main() {
  // A lamp fades up, fades down twice as fast, and waits for the rest of 5 seconds.
  fade = leaf("fade", "3/2")
  pulse = sequence<Text>([fade, fade.reversed().at_speed("2"), flexible_gap()]).fitted("5")
  show = pulse.repeated(1_000_000_000).resolve()

  // Prints "fade from 5 to 13/2" and "fade from 13/2 to 29/4".
  for event in show.events_in("5", "10") {
    Console.print("{event.payload} from {event.start} to {event.end}")
  }

  // Prints "fade at 1/2, in pass 800000000".
  for active in show.at("4000000002") {
    pass = active.event.passes[0]
    Console.print("{active.event.payload} at {active.local_time}, in pass {pass.index}")
  }
}
```

A gap has no payload to infer a type from, so name the type on the group around it, as in
`sequence<Text>`. [demo/main.stet](demo/main.stet) is a longer example, which plans a workout.

## Times
A time is a `Ratio`, an exact fraction of any size, in whatever unit you like. Write one as a
literal (`"3"`, `"7/2"` or `"0.125"`), as `Ratio(frame, 60)`, or read it with `Ratio.parse(text)`.
It has `add`, `sub`, `mul`, `div`, `neg`, `compare`, `min`, `max`, `sign`, `floor` and `to_float`.

## Building a `Part<T>`
The payload `T` is any type that can be copied. Each event gets a copy, so put a large one in a
`Frozen`. A call that makes no sense, such as a negative length, fails with a `Problem`.

| Call | What it plays |
|-|-|
| `leaf(payload, duration)` | The payload. With a duration of 0 it's a *marker*, which is listed but is never active. |
| `gap(length)` | Nothing. |
| `flexible_gap(weight = "1")` | Nothing, for its share of the spare time. |
| `sequence(parts)` | The parts, one after another. |
| `parallel(parts)` | The parts, starting together, for as long as the longest. |
| `part.repeated(count)` | The part, `count` times. Each is a *pass*. |
| `part.reversed()` | The part backward. Local times and passes count down. |
| `part.at_speed(factor)` | The part, `factor` times as fast. |
| `part.trimmed(from, to)` | The part from `from` until just before `to`, which have to be within it. |
| `part.fitted(length)` | The part in exactly `length`. Its flexible gaps stretch, or else silence follows it. It fails if the part is longer. |

Spare time comes from `fitted`, or from a parallel group, which offers its whole length to each of
its parts. It reaches flexible gaps at any depth, except inside a part that's already fitted or
trimmed. `part.natural_length` is the length with no spare time.

## Asking a `Timeline<T>`
`part.resolve()` returns one.

| Call | What it returns |
|-|-|
| `length()` | The whole length. |
| `length_of(path)` | The length of one part, such as `[2, 0]` for the first part of the third. A repeat, a trim or a fit has one part, and a reversal or a speed adds no step. |
| `events()` | Every event, in order of their starts. They all have to fit in memory. |
| `events_in(from, to)` | The events that play from `from` until just before `to`, uncut. |
| `at(time)` | Each active leaf's `event`, with its `local_time` and its `progress()` from 0 to 1. |

An `Event` has the `payload`, its `start` and `end`, the leaf's own `local_start`, `local_end` and
`duration`, and `passes`: the `index` (from 0) and `count` of each repeat around it, outermost first.

A question divides to find a repeat's pass, and bisects a sequence, so an instant among a million
events takes about 2 microseconds. It does look at every part of a parallel group that it enters, at
about 0.1 microseconds each. Resolving takes about a microsecond for each part, counting a part
again for each place where it's written. There's no limit on depth.

## What's proved, and what's tested
These are proved for calls that return. Where a payload is involved, the proof uses one such as Int.
- A Ratio's `add`, `sub`, `mul`, `div`, `compare` and `floor` are exact. Past 64 bits, that rests on
  a check in every call that a common factor leaves no remainder.
- A sequence's boundaries are exactly the running totals of the lengths that it's laid out from.
- Among one sequence's boundaries, or one repeat's passes of some length, an instant finds just the
  part that has started and not yet ended. So a boundary belongs to the later part.
- The test that's applied to each event accepts an instant from its start until just before its end,
  and a window that isn't empty exactly if they overlap.
- Reversing a part twice gives back the same part, and so the same events.
- Only these are refused: a negative length or count, a speed or weight that isn't positive, a
  window or trim that ends before it starts, a trim outside its part, and a fit that's too short.

How those steps combine over a whole tree is only tested. That covers each part's length, flexible
gaps, speeds, trims, local times, passes, and that instants and windows agree with the full list.
The tests compare random trees with a plain model that unrolls everything and shares no code with
the package. That repeats aren't expanded is tested with 2^126 passes. Reading and printing Ratios,
and keeping them in lowest terms (which `==` relies on), are only tested too.
