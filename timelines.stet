// Nested timelines over any payload, with exact times.
//
// Build a tree of Parts, and resolve it once into a Timeline. Then ask that how long each part is,
// which events fall in a window, or what's active at an instant. A part that's given a name is a
// *section*, and there are the same questions about those.

pub module

import ./alternation { total_of }
import ./bulk { Bulk }
import ./event { events_of }
import ./layout
import ./listing { lists }
import ./name_index { NameIndex }
import ./outline
import ./paths { WrittenTree }
import ./pruning
import ./ratio
import ./rational { Rational, integer, total }
import ./skip
import ./span { Span }
import ./span_value { SpanValue }
import ./track { Track }

pub type Ratio = ratio.Ratio
pub type Event<T: Owned + Copy> = event.Event<T>
pub type Active<T: Owned + Copy> = event.Active<T>
pub type Pass = event.Pass

// One time that a section plays. Its payload is the section's name.
pub type Playing = event.Event<Text>

// Why a part or a question was refused.
pub type Problem =
  | negative_length(Ratio)
  | negative_count(Int)
  | speed_not_positive(Ratio)
  | weight_not_positive(Ratio)
  | ends_before_start(Ratio, Ratio)
  | outside_part(Ratio, Ratio)
  | too_long(Ratio, Ratio)

pub Problem is Shown {
  fn text(self) -> Text {
    match self {
      :negative_length(length) => "a length can't be negative, but this one is {length}"
      :negative_count(count) => "a part can't be repeated {count} times"
      :speed_not_positive(speed) => "a speed has to be above 0, but this one is {speed}"
      :weight_not_positive(weight) => "a weight has to be above 0, but this one is {weight}"
      :ends_before_start(from, to) => "the time from {from} to {to} ends before it starts"
      :outside_part(time, length) => "a part that lasts {length} can't be trimmed at {time}"
      :too_long(length, available) => "a part that lasts {length} doesn't fit in {available}"
    }
  }
}

// A piece of a timeline, whose leaves hold Ts. Copies share what's inside, so they're cheap.
pub type Part<T: Owned + Copy> {
  internal readonly shape: Frozen<Shape<T>>,
  internal readonly speed: Ratio = Ratio(1),
  internal readonly is_reversed: Bool = false,

  // Its share of any spare time, which is 0 if it can't stretch.
  internal readonly weight: Ratio = Ratio(0),

  // How long it plays by itself, when nothing gives it spare time.
  pub readonly natural_length: Ratio,

  // The name that it was given last, and whether it or any part in it has one.
  internal readonly name: Frozen<Name>? = none,
  internal readonly has_sections: Bool,
  internal readonly bulk: Bulk,
}
  claim @speed.top() > 0 and @weight.top() >= 0 and @natural_length.top() >= 0

  // With its speed taken out, its length and its weight are those of what's inside it.
  claim measures(
    @shape,
    @natural_length.value().times(@speed.value()),
    @weight.value().times(@speed.value()),
  )

// A section's clock is that of its part as it was named, so this has the part's speed and direction
// from then.
internal data Name { text: Text, speed: Ratio, is_reversed: Bool, earlier: Frozen<Name>? }

internal type Shape<T: Owned + Copy> =
  | leaf(T, Ratio)
  | gap
  | sequence(List<Part<T>>)
  | parallel(List<Part<T>>)
  | repeat(Part<T>, Int)
  | alternation(Part<T>, Frozen<Part<T>>, Int)  // The break is boxed, or every shape would grow.
  | trim(Part<T>, Span)

// Its *children* are the parts that are directly inside it, in the order of a path's steps.
internal fn Shape.child_count(self) -> Size {
  match self {
    :leaf(_, _) | :gap => 0
    :sequence(parts) | :parallel(parts) => parts.size
    :repeat(_, _) | :trim(_, _) => 1
    :alternation(_, _, _) => 2
  }
}

internal fn Shape.child(self, position: Int) -> read Part<T> {
  proved require 0 <= position < @child_count()

  match self {
    :leaf(_, _) | :gap => panic("a shape without children isn't asked for one")
    :sequence(parts) | :parallel(parts) => parts[position]
    :alternation(_, between, _) if position == 1 => between
    :repeat(part, _) | :trim(part, _) | :alternation(part, _, _) => part
  }
}

internal spec fn measures<T: Owned + Copy>(
  shape: Shape<T>,
  length: Rational,
  weight: Rational,
) -> Bool {
  match shape {
    :leaf(_, duration) => length == duration.value() and weight.top == 0
    :gap => true
    :sequence(parts) => length == total(lengths_of(parts)) and weight == total(weights_of(parts))
    :parallel(parts) => every part in parts { part.natural_length.value().is_at_most(length) }
    :repeat(part, count) => count >= 0
      and length == part.natural_length.value().times(integer(count))
      and weight == part.weight.value().times(integer(count))
    :alternation(part, between, count) => count >= 0
      and length == total_of(count, part.natural_length.value(), between.natural_length.value())
      and weight == total_of(count, part.weight.value(), between.weight.value())
    :trim(part, kept) =>
      kept.lies_within(part.natural_length.value()) and length == kept.length() and weight.top == 0
  }
}

internal spec fn lengths_of<T: Owned + Copy>(parts: [Part<T>]) -> [Rational] {
  parts.map(part => part.natural_length.value())
}

internal spec fn weights_of<T: Owned + Copy>(parts: [Part<T>]) -> [Rational] {
  parts.map(part => part.weight.value())
}

// Makes a part that has no speed, direction or name of its own. Without `inline`, building a tree
// takes up to a quarter longer.
inline fn part_of<T: Owned + Copy>(
  take shape: Shape<T>,
  take natural_length: Ratio,
  take weight: Ratio = Ratio(0),
) -> Part<T> {
  proved require natural_length.top() >= 0, weight.top() >= 0
  proved require measures(shape, natural_length.value(), weight.value())

  var has_sections = false, bulk = Bulk()
  for position in 0..shape.child_count() {
    child = shape.child(position)
    has_sections = has_sections or child.has_sections
    bulk = if shape is :trim(_, _) { child.bulk.trimmed() } else { bulk.plus(child.bulk) }
  }

  Part { shape: Frozen.of(shape), weight, natural_length, has_sections, bulk }
}

// Plays `payload` for `duration`. If that's 0, it's a *marker*, such as a click or a snap cue,
// which is listed among the events but is never active.
pub fn leaf<T: Owned + Copy>(take payload: T, duration: Ratio) -> Part<T> fails Problem {
  claim fails == (duration.top() < 0)
  claim if succeeds {
    result.natural_length.value() == duration.value() and result.weight.top() == 0
  }

  check_length(duration)
  part_of<T>(:leaf(payload, duration), duration)
}

// Plays nothing for `length`.
pub fn gap<T: Owned + Copy>(length: Ratio) -> Part<T> fails Problem {
  claim fails == (length.top() < 0)
  claim if succeeds {
    result.natural_length.value() == length.value() and result.weight.top() == 0
  }

  check_length(length)
  part_of<T>(:gap, length)
}

// Plays nothing, and stretches to fill the time that `fitted` or a parallel group makes available.
// Gaps that follow one another share that time in proportion to their weights.
pub fn flexible_gap<T: Owned + Copy>(weight: Ratio = Ratio(1)) -> Part<T> fails Problem {
  claim fails == (weight.top() <= 0)
  claim if succeeds {
    result.natural_length.top() == 0 and result.weight.value() == weight.value()
  }

  if weight.sign() <= 0 { fail :weight_not_positive(weight) }
  part_of<T>(:gap, Ratio(0), weight)
}

// Plays the parts one after another.
pub fn sequence<T: Owned + Copy>(take parts: List<Part<T>>) -> Part<T> {
  claim result.natural_length.value() == total(lengths_of(parts))

  var weight = Ratio(0), natural_length = Ratio(0)
  for at, part in parts {
    invariant natural_length.value() == total(lengths_of(parts)[..at])
    invariant weight.value() == total(weights_of(parts)[..at])

    weight = weight.add(part.weight)
    natural_length = natural_length.add(part.natural_length)
  }

  part_of<T>(:sequence(parts), natural_length, weight)
}

// Starts the parts together, and lasts as long as the longest.
pub fn parallel<T: Owned + Copy>(take parts: List<Part<T>>) -> Part<T> {
  claim every part in parts { not result.natural_length.is_below(part.natural_length) }
  claim result.natural_length.top() == 0
    or any part in parts { part.natural_length.value() == result.natural_length.value() }

  // It weighs as much as its heaviest part, so spare time reaches any flexible gap in it.
  claim every part in parts { not result.weight.is_below(part.weight) }
  claim result.weight.top() == 0
    or any part in parts { part.weight.value() == result.weight.value() }

  var weight = Ratio(0), natural_length = Ratio(0)
  for at, part in parts {
    invariant every earlier in parts[..at] { not natural_length.is_below(earlier.natural_length) }
    invariant every earlier in parts[..at] { not weight.is_below(earlier.weight) }

    weight = weight.max(part.weight)
    natural_length = natural_length.max(part.natural_length)
  }

  part_of<T>(:parallel(parts), natural_length, weight)
}

// Plays this `count` times in a row, and takes the same memory for any count.
pub fn Part.repeated(self, count: Int) -> Part<T> fails Problem {
  claim fails == (count < 0)
  claim if succeeds {
    result.natural_length.value() == @natural_length.value().times(integer(count))
  }

  if count < 0 { fail :negative_count(count) }
  part_of<T>(:repeat(self, count), @natural_length.mul(Ratio(count)), @weight.mul(Ratio(count)))
}

// Plays this `count` times, with the *break* `between` after each pass but the last. What's in a
// break has the index of the pass that's written before it.
pub fn Part.repeated_with_break(self, count: Int, between: Part<T>) -> Part<T> fails Problem {
  claim fails == (count < 0)
  claim if succeeds {
    result.natural_length.value()
      == total_of(count, @natural_length.value(), between.natural_length.value())
  }

  if count < 0 { fail :negative_count(count) }
  (passes, breaks) = (Ratio(count), Ratio(max(count - 1, 0)))
  length = @natural_length.mul(passes).add(between.natural_length.mul(breaks))
  weight = @weight.mul(passes).add(between.weight.mul(breaks))
  part_of<T>(:alternation(self, Frozen.of(between), count), length, weight)
}

// Plays only what's from `from` until just before `to`. A marker at `to` is left for the trim that
// starts there, unless that's the part's end. A trim that starts where it ends keeps nothing,
// unless it's the whole of a part that takes no time. It's cut at its natural length, and won't
// stretch.
pub fn Part.trimmed(self, from: Ratio, to: Ratio) -> Part<T> fails Problem {
  claim fails == (from.top() < 0 or to.is_below(from) or @natural_length.is_below(to))
  claim if succeeds {
    result.natural_length.value() == to.value().minus(from.value()) and result.weight.top() == 0
  }

  check_order(from, to)
  if from.sign() < 0 { fail :outside_part(from, @natural_length) }
  if to.compare(@natural_length) > 0 { fail :outside_part(to, @natural_length) }

  keeps_end = to.compare(@natural_length) == 0 and (from.compare(to) < 0 or to.sign() == 0)
  @cut_to(if keeps_end { Span.closed(from, to) } else { Span.half_open(from, to) })
}

// Plays just what's in `kept`, which says for itself whether it has the markers at its edges.
internal fn Part.cut_to(self, kept: Span) -> Part<T> {
  require kept.first.time.sign() >= 0, kept.last.time.compare(@natural_length) <= 0
  require kept.first.time.compare(kept.last.time) <= 0
  require kept.first.side is not :before, kept.last.side is not :after

  part_of<T>(:trim(self, kept), kept.last.time.sub(kept.first.time))
}

// Makes this last exactly `length`, by stretching its flexible gaps, or else by silence at its end.
// It won't stretch any further, whatever it's put in.
pub fn Part.fitted(self, length: Ratio) -> Part<T> fails Problem {
  claim fails == length.is_below(@natural_length)
  claim if succeeds {
    result.natural_length.value() == length.value() and result.weight.top() == 0
  }

  if @natural_length.compare(length) > 0 { fail :too_long(@natural_length, length) }

  // A parallel group already offers its whole length to each of its parts.
  part_of<T>(:parallel([self]), length)
}

// Plays this `factor` times as fast, so at 2 it takes half as long. Local times aren't changed.
pub fn Part.at_speed(self, factor: Ratio) -> Part<T> fails Problem {
  claim fails == (factor.top() <= 0)
  claim if succeeds {
    result.natural_length.value() == @natural_length.value().over(factor.value())
  }

  if factor.sign() <= 0 { fail :speed_not_positive(factor) }
  proof rational.speeds_cancel(@natural_length.value(), @speed.value(), factor.value())
  proof rational.speeds_cancel(@weight.value(), @speed.value(), factor.value())
  Part {
    ..self,
    speed: @speed.mul(factor),
    weight: @weight.div(factor),
    natural_length: @natural_length.div(factor),
  }
}

// Plays this backward. Local times and passes count down, and parallel parts end together.
pub fn Part.reversed(self) -> Part<T> {
  claim result.natural_length.value() == @natural_length.value()

  Part { ..self, is_reversed: not @is_reversed }
}

// Makes this a section. A name is any text, and needn't be unique. A part can have several, of
// which the later ones are around the earlier. No length, event or path is changed.
pub fn Part.named(self, take text: Text) -> Part<T> {
  claim identical(result, Part { ..self, name: result.name, has_sections: true })

  name = Name { text, speed: @speed, is_reversed: @is_reversed, earlier: @name }
  Part { ..self, name: Frozen.of(name), has_sections: true }
}

// Gives this the speed, the direction and the names of `other`. It mustn't have any of its own.
internal fn Part.played_as(self, other: Part<T>) -> Part<T> {
  Part {
    ..@at_speed(other.speed),
    is_reversed: other.is_reversed,
    name: other.name,
    has_sections: @has_sections or other.name is not none,
  }
}

fn check_length(length: Ratio) fails Problem {
  if length.sign() < 0 { fail :negative_length(length) }
}

fn check_order(from: Ratio, to: Ratio) fails Problem {
  if from.compare(to) > 0 { fail :ends_before_start(from, to) }
}

// A tree whose parts all have their final lengths and places. It starts at time 0.
pub type Timeline<T: Owned + Copy> {
  internal readonly leaves: Track<T>,

  // This has a leaf for each section, so its events are the playings.
  internal readonly sections: Track<Text>,
  names: NameIndex,
  written: WrittenTree<T>,
}

// Works out where everything goes. It visits each part once for each place where it plays.
pub fn Part.resolve(self) -> Timeline<T> {
  claim result.length().value() == @natural_length.value()

  needs_pruning = @bulk.is_spliced()
  played = if needs_pruning { pruning.pruned(self) } else { self }
  leaves = Track(played)
  sections = Track(outline.of(played, leaves.nodes))
  names = NameIndex(sections.nodes)
  Timeline {
    leaves,
    sections,
    names,
    written: if needs_pruning { :parts(self) } else { :laid_out },
  }
}

pub fn Timeline.length(self) -> Ratio { @leaves.length() }

// Returns how long a part plays on the timeline's clock, or none if there's no such part. Each step
// of `path` is a position among a group's parts as they were written, or 0 for what's inside a
// repeat, a trim or a fit, or 1 for a repeat's break. Trims around the part don't shorten the
// answer.
pub fn Timeline.length_of(self, path: [Int]) -> Ratio? {
  claim if result is some(length) { length.top() >= 0 }

  @written.length_of(@leaves, path)
}

// Lists every event, in order of their starts. Those that start together are in a sequence's order
// of play, and a parallel group's order of writing.
pub fn Timeline.events(self) -> List<Event<T>> {
  claim lists(result, @leaves.unrolled(@leaves.all_time()))

  @leaves.events()
}

// Lists those of `events()` that play at some time from `from` until just before `to`. They aren't
// cut to fit the window.
pub fn Timeline.events_in(self, from: Ratio, to: Ratio) -> List<Event<T>> fails Problem {
  claim fails == to.is_below(from)
  claim if succeeds {
    lists(result, @leaves.unrolled(SpanValue.half_open(from.value(), to.value())))
  }

  check_order(from, to)
  @leaves.events_in(Span.half_open(from, to))
}

// Returns the leaves that are playing at `time`, in the order of `events()`. An instant on the
// boundary of two parts belongs to the later one, so nothing is active at the timeline's end.
pub fn Timeline.at(self, time: Ratio) -> List<Active<T>> {
  claim lists(events_of(result), @leaves.unrolled(SpanValue.instant(time.value())))
  claim every one in result {
    one.local_time.value() == one.event.value().local_time_at(time.value())
  }

  @leaves.at(time)
}

// Lists every playing, in order of their starts. Among those that start together, a section comes
// before those inside it, and otherwise the order is as for events.
pub fn Timeline.playings(self) -> List<Playing> {
  claim lists(result, @sections.unrolled(@sections.all_time()))

  @sections.events()
}

// Lists those of `playings()` that play at some time from `from` until just before `to`, uncut.
pub fn Timeline.playings_in(self, from: Ratio, to: Ratio) -> List<Playing> fails Problem {
  claim fails == to.is_below(from)
  claim if succeeds {
    lists(result, @sections.unrolled(SpanValue.half_open(from.value(), to.value())))
  }

  check_order(from, to)
  @sections.events_in(Span.half_open(from, to))
}

// Returns the sections that are playing at `time`, in the order of `playings()`.
pub fn Timeline.playings_at(self, time: Ratio) -> List<Active<Text>> {
  claim lists(events_of(result), @sections.unrolled(SpanValue.instant(time.value())))
  claim every one in result {
    one.local_time.value() == one.event.value().local_time_at(time.value())
  }

  @sections.at(time)
}

// Returns the first of `playings()` that has this name and starts after `time`, if there is one.
pub fn Timeline.next_playing(self, name: Str, time: Ratio) -> Playing? {
  claim if result is some(playing) { time.is_below(playing.start) }

  skip.find(@sections.nodes, @names, name, :next, time)
}

// Returns the last of `playings()` that has this name and starts before `time`, if there is one.
pub fn Timeline.previous_playing(self, name: Str, time: Ratio) -> Playing? {
  claim if result is some(playing) { playing.start.is_below(time) }

  skip.find(@sections.nodes, @names, name, :previous, time)
}
