# Notes

## Rules that must always hold
1. Times are exact. Nothing is rounded and nothing overflows, however long the timeline is.
2. Consecutive parts meet exactly, and an instant on their boundary belongs to the later one.
3. An instant, a window or a skip gives just what the full list of events or playings has there, in
   the same order. It never expands the passes that it isn't about, so the billionth pass of a
   repeat is found as quickly as the first.
4. Reversing a timeline twice gives the same events as before.
5. Flexible gaps fill the available time exactly, and nothing else is stretched or squeezed.
6. If a part that takes some time is cut in two, anywhere from its start to its end, the two pieces
   between them play each of its markers exactly once.
7. A repeat with a break has just one break between each pass and the next, and none before the
   first or after the last. Every pass plays whole, the last like the others, unless a trim cuts
   into the repeat or falls on one of its ends. A trim there can leave out a marker, such as one
   that closes the last pass.
8. Whenever a leaf is active, so is every section around it, however they're stretched, reversed,
   sped up or trimmed.
9. Naming a part changes no length, event, path or share of spare time.
10. A literal is a Ratio just when `Ratio.parse` reads its text, and is the same number. Any other
    text is refused when the program is built.
11. A question about events or sections doesn't slow down for the parts of a parallel group that
    aren't playing then. A part isn't playing during the gaps at its start or its end. But where a
    trim cuts into a gap that's more than about 64 levels below it, or inside about five more trims,
    that gap may count as playing.
12. A skip may look at the parts that are playing at the given time, and a skip to a trim's cut at
    every repeat that plays the name on both sides of the cut. It doesn't slow down with the
    distance to its answer, or for the passes, cues and other names in between, even if there's no
    answer. Nor does it slow down for parts that have finished or not yet begun, in whatever order
    they're written.
13. Questions about events don't slow down for named silence, nor questions about sections for
    unnamed leaves.
14. One more edit by cuts never doubles the cost of a timeline. Only a part that really plays in
    several places may cost once for each.

## Other rules
- "Later" means later as it's played. So a reversed leaf's local time starts at its duration, and
  the leaf has ended by the time that would reach 0.
- Nothing is active before 0, or from the timeline's end on.
- A window that starts where it ends has no events.
- A marker at the end of a window or a trim is left out, so that the next one has it. But a trim
  that runs to its part's end from some earlier time keeps the markers there.
- A leaf that's trimmed to nothing has no event.
- `length_of` is on the timeline's clock. It gives one pass of a repeat, and the whole of what's in
  a trim, even if none of that is kept. A pass that never plays gets no spare time.
- When spare time is shared, a sequence weighs as much as all its parts, a repeat as all its passes
  and breaks, and a parallel group as its heaviest part. A speed divides a weight, as it does a
  length.
- A repeat may have 0 passes, and a group no parts. Neither then takes any time.
