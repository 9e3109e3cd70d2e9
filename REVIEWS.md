# Reviews

## 2027-01-08, of 8681dfe
I found no wrong answer and no panic. I found two cases where a skip is slower than rule 12 of
NOTES.md allows. Both give the right answer, and only matter with thousands of parts side by side.

### What I tried
All of it was through a caller outside the project.
- About 170,000 random trees against a new model, with up to 30 levels and many ties. They had
  breaks, wide groups, times past 64 bits, and trimmed repeats of up to 2^63 - 1 passes. Every list,
  window, instant and skip agreed, in order.
- About 60,000 trees with 100 levels of loops, breaks and cuts, for time. No call took over 10 ms.
- A million names on one part, a million nested breaks, odd names and paths, odd text for
  `Ratio.parse`, the least Int in a Ratio, and README.md's three examples.
- Cue sheets of growing size, changing only the order of writing or where a trim falls.

### Bugs
Both use this:

```stet
fn cue(at: Int, length: Int) -> Part<Int> {
  sequence<Int>([gap(Ratio(at)), leaf(0, Ratio(length)).named("cue")])
}
```

**1. A skip slows down for trimmed repeats that have finished before a cut, even with no answer.**

```stet
track = leaf(0, "1").named("cue").repeated(20).trimmed("0", "12")
sheet = parallel(List.filled(n, track) + [cue(25, 1)])
timeline = sheet.repeated(2).trimmed("12", "26").resolve()
```

Ask for `next_playing("cue", "-1")`, which starts at 13, or `previous_playing("cue", "1")`, which is
none.
- Right: a few microseconds for any n. The timeline has just one playing, nothing is playing at
  either time, and no track plays after the cut. Rule 12 only lets a skip look at the repeats that
  play on both sides of it.
- Seen: each skip takes 0.1 ms at n = 500, 1.3 ms at 5,000 and 20 ms at 50,000. With
  `.repeated(12)` in place of `.repeated(20).trimmed("0", "12")`, it takes 1 microsecond.
- It also happens if a track's last playing ends well before the cut. Take a sequence of a "cue" of
  8, a "cue" of 1 and a gap of 11, with `.repeated(2).trimmed("0", "19")`. It's silent from 9 on,
  and 50,000 of those make each skip take 35 ms.

**2. A skip to a cut slows down for plain cues, depending on the order in which they're written.**

```stet
short = List.filled_by(n, i => cue(i, 1))
long = List.filled_by(n, i => cue(i, 2 * n - i))
timeline = parallel(short + long).repeated(2).trimmed(Ratio(n + 1), Ratio(2 * n)).resolve()
```

Ask for `next_playing("cue", "-1")`, which starts at 0.
- Right: a few microseconds for any n, by rule 12 and by README.md's 6 microseconds among 100,000
  cues. Nothing is playing at -1, and none of the cues is a repeat.
- Seen: each skip takes 0.09 ms at n = 500, 0.9 ms at 5,000 and 19 ms at 50,000. Written as
  `long + short` it takes 2 microseconds, but then `previous_playing("cue", timeline.length())` takes
  17 ms.

### For the owner to decide
README.md or NOTES.md names each of these, so I don't count them as bugs. Are they acceptable?
- **Many different tempos.** A sequence of 6,000 beats, each with its own tempo such as 123.456,
  takes 3 s to resolve and 6 s to list. With 20,000 it's 54 s and 89 s. A tempo map of a live
  performance could be that long, so this is the one that a user is likeliest to meet.
- **Loops, cuts and speeds at every level.** README.md says about a second at 1,000 levels. I saw
  0.2 s without speeds, but 64 s to list one event when each level also has a speed such as 3/2.
- **Gaps in a repeat that has events.** One leaf and 10,000 gaps, repeated 10,000 times, take 4 s to
  list.
- **A part that's used in several places.** 22 doublings by `sequence([part, part])` take 2 s to
  resolve, and each further one doubles that.
- **A trim that ends just where a repeat does** drops the last pass's closing marker, if something
  follows the repeat. Repeat a "lift" of 2 and a marker "done" twice, with a gap of 1 as the break.
  Put a "walk" of 1 after it, and trim from 0 to 5. There's a "done" at 2, but none at 5. That's the
  rule for trims, but a user may expect rule 15's "the last like the others".
