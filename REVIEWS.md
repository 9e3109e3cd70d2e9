# Reviews

## 2027-01-08, of 8681dfe
I found no wrong answer and no panic. I found two cases where a skip is slower than rule 12 of
NOTES.md allows. Both give the right answer, and only matter with thousands of parts side by side.

### What I tried
All of it was through a caller outside the project.
- About 170,000 random trees against a new model, with up to 30 levels and many ties. They had
  breaks, wide groups, times past 64 bits, and trimmed repeats of up to 2^63 - 1 passes. Every list,
  window, instant and skip agreed, in order.
- About 60,000 trees with 100 levels of loops, breaks and cuts, for time. No call took over 10 ms.
- A million names on one part, a million nested breaks, odd names and paths, odd text for
  `Ratio.parse`, the least Int in a Ratio, and README.md's three examples.
- Cue sheets of growing size, changing only the order of writing or where a trim falls.

### Bugs
Both use this:

```stet
fn cue(at: Int, length: Int) -> Part<Int> {
  sequence<Int>([gap(Ratio(at)), leaf(0, Ratio(length)).named("cue")])
}
```

**1. A skip slows down for trimmed repeats that have finished before a cut, even with no answer.**

```stet
track = leaf(0, "1").named("cue").repeated(20).trimmed("0", "12")
sheet = parallel(List.filled(n, track) + [cue(25, 1)])
timeline = sheet.repeated(2).trimmed("12", "26").resolve()
```

Ask for `next_playing("cue", "-1")`, which starts at 13, or `previous_playing("cue", "1")`, which is
none.
- Right: a few microseconds for any n. The timeline has just one playing, nothing is playing at
  either time, and no track plays after the cut. Rule 12 only lets a skip look at the repeats that
  play on both sides of it.
- Seen: each skip takes 0.1 ms at n = 500, 1.3 ms at 5,000 and 20 ms at 50,000. With
  `.repeated(12)` in place of `.repeated(20).trimmed("0", "12")`, it takes 1 microsecond.
- It also happens if a track's last playing ends well before the cut. Take a sequence of a "cue" of
  8, a "cue" of 1 and a gap of 11, with `.repeated(2).trimmed("0", "19")`. It's silent from 9 on,
  and 50,000 of those make each skip take 35 ms.

**2. A skip to a cut slows down for plain cues, depending on the order in which they're written.**

```stet
short = List.filled_by(n, i => cue(i, 1))
long = List.filled_by(n, i => cue(i, 2 * n - i))
timeline = parallel(short + long).repeated(2).trimmed(Ratio(n + 1), Ratio(2 * n)).resolve()
```

Ask for `next_playing("cue", "-1")`, which starts at 0.
- Right: a few microseconds for any n, by rule 12 and by README.md's 6 microseconds among 100,000
  cues. Nothing is playing at -1, and none of the cues is a repeat.
- Seen: each skip takes 0.09 ms at n = 500, 0.9 ms at 5,000 and 19 ms at 50,000. Written as
  `long + short` it takes 2 microseconds, but then `previous_playing("cue", timeline.length())` takes
  17 ms.

### For the owner to decide
README.md or NOTES.md names each of these, so I don't count them as bugs. Are they acceptable?
- **Many different tempos.** A sequence of 6,000 beats, each with its own tempo such as 123.456,
  takes 3 s to resolve and 6 s to list. With 20,000 it's 54 s and 89 s. A tempo map of a live
  performance could be that long, so this is the one that a user is likeliest to meet.
- **Loops, cuts and speeds at every level.** README.md says about a second at 1,000 levels. I saw
  0.2 s without speeds, but 64 s to list one event when each level also has a speed such as 3/2.
- **Gaps in a repeat that has events.** One leaf and 10,000 gaps, repeated 10,000 times, take 4 s to
  list.
- **A part that's used in several places.** 22 doublings by `sequence([part, part])` take 2 s to
  resolve, and each further one doubles that.
- **A trim that ends just where a repeat does** drops the last pass's closing marker, if something
  follows the repeat. Repeat a "lift" of 2 and a marker "done" twice, with a gap of 1 as the break.
  Put a "walk" of 1 after it, and trim from 0 to 5. There's a "done" at 2, but none at 5. That's the
  rule for trims, but a user may expect rule 15's "the last like the others".

## 2027-01-08, of 942bfd1
A second review of the same code, which looked where the first didn't. I found no wrong answer and
no panic. I found two bugs: a long literal doesn't compile, and one more skip is slower than rule 12
allows.

### What I tried
All of it was through a caller outside the project.
- 200,000 random trees with no model, comparing two ways to write one thing: a repeat or a break
  against its sequence, regrouped parts, a fit inside or outside a speed, a reversal against the
  mirrored list, and a part against its two pieces joined. All agreed, for events and playings.
- 3,000 random trees of 60 to 400 levels, to go past the depth at which the indexes stop following
  cuts. Every skip agreed with a scan of `playings()`.
- 100,000 pairs of Ratios against Python's fractions, around the limits of 64 and 128 bits and of
  floats. Reading, printing, arithmetic, `==`, `min`, `max`, `floor` and `to_float` all agreed.
- Ratios as literals and as constants.
- JavaScript and Wasm builds, with 150 of the first trees, 4 of the deep ones, 5,000 levels, and
  the largest count.
- One timeline shared by 200 tasks, which can't be tried as Wasm here. Payloads such as a Part, a
  NaN, none, and a list that's edited afterward.
- About 20 shapes of up to 50,000 parts, for time, such as chords, many names under cuts, and trees
  that a loop builds with a fit or a trim at each step.

### Bugs
**1. A Ratio literal doesn't compile if its numerator or denominator is past 64 bits.**

```stet
tick = leaf(0, "0.0020833333333333333")  // This is how Stet prints 1.0 / 480.0.
```

- Right: a leaf that lasts 20833333333333333/10000000000000000000, which is what `Ratio.parse` gives
  for that text. README.md says that a time is a fraction "of any size", and to write one as a
  literal. It names no limit for those.
- Seen: the caller's build fails with "const-owns: A constant can't hold a Frozen, because that has
  a count that changes". The caller wrote no constant and no Frozen, so that gives no hint of what
  to do.
- So do `"3.14159265358979323846"`, `"9223372036854775808"`, and `"0.3333333333333333333"` with 19
  places. With 18 places it compiles.

**2. A skip back slows down for finished repeats, if many of them end together.** Unlike the first
review's two, this needs no trim.

```stet
fn track(at: Int, beats: Int) -> Part<Int> {
  sequence<Int>([gap(Ratio(at)), leaf(0, "1").named("cue").repeated(beats)])
}

long = List.filled_by(n, i => track(i, 2 * n - i))
short = List.filled_by(n, i => track(i, 2))
timeline = parallel(long + short).resolve()
```

Ask for `previous_playing("cue", timeline.length().add("1"))`, which starts at 2n - 1.
- Right: a few microseconds for any n, by rule 12. Nothing is playing then, and there's no cut.
- Seen: the right answer, but each skip takes 0.15 ms at n = 500, 2 ms at 5,000 and 28 ms at 50,000.
  It takes 6 microseconds or less if it's written as `short + long`, or if the long tracks end at
  different times, as with `track(i, 2 * n)`.

### For the owner to decide
**Editing by cuts doubles the time and the memory with each edit.** The first review lists the
limit on a part that's used in several places, and README.md and NOTES.md both name it, so I don't
count it as a bug. But a user can meet it with a tiny timeline, just by cutting a part in two as
README.md says. Is that acceptable?

```stet
var part = leaf(0, "600")
for i in 1..=n {
  cut = Ratio(10 * i)
  part = sequence([part.trimmed("0", cut), leaf(i, "1"), part.trimmed(cut, part.natural_length)])
}
```

- That inserts n short clips into one long one. Resolving takes 1.3 s and 1 GB at n = 20, and 9.5 s
  and 7.5 GB at 23. I went no further, but at that rate 25 inserts would need 30 GB.
- Likewise, cutting a sequence of 8,000 leaves into 2,000 slices, and playing those in another
  order, takes 3 to 6 s and 4.5 GB to resolve.
