// Laws about several calls. This file is only here for its proofs.

import ./alternation
import ./event { Event, EventValue, events_of, values }
import ./layout { Node, is_laid_out }
import ./listing { can_sort, lists }
import ./ratio { Ratio }
import ./rational { Rational, integer }
import ./span { Span, is_rising }
import ./span_value { SpanValue }
import ./timelines { Part, Timeline }
import ./track { Track }
import ./unrolling { VisitValue }

spec fn is_from_until(time: Ratio, start: Ratio, end: Ratio) -> Bool {
  not time.is_below(start) and time.is_below(end)
}

pub proof fn reversing_twice_changes_nothing(part: Part<Int>) {
  claim identical(part.reversed().reversed(), part)
  claim part.reversed().reversed().resolve().events() == part.resolve().events()
}

// Whether `piece` is a trim that keeps a marker at `time` in the part that it was cut from.
spec fn keeps_marker(piece: Part<Int>, time: Rational) -> Bool {
  piece.shape is :trim(_, kept) and kept.value().catches(time, time)
}

pub proof fn a_cut_leaves_each_marker_in_one_piece(part: Part<Int>, cut: Ratio, time: Rational) {
  spec length = part.natural_length

  require length.top() > 0, time.top >= 0, time.is_at_most(length.value())

  claim if part.trimmed(Ratio(0), cut) returns early and part.trimmed(cut, length) returns late {
    keeps_marker(early, time) != keeps_marker(late, time)
  }

  if part.trimmed(Ratio(0), cut) returns early and part.trimmed(cut, length) returns late {
    rational.zero_is_neutral(time, Ratio(0).value())
    rational.zero_is_neutral(cut.value(), Ratio(0).value())
    span_value.what_a_window_catches(Ratio(0).value(), cut.value(), time, time)
    span_value.what_a_window_catches(cut.value(), length.value(), time, time)
    span_value.markers_in_a_closed_span(Ratio(0).value(), cut.value(), time)
    span_value.markers_in_a_closed_span(cut.value(), length.value(), time)
    if cut.value() == length.value() {
      // The proof is slow to find unless it's told what each piece keeps.
      prove early.shape is :trim(_, kept)
        and kept.value() == SpanValue.closed(integer(0), cut.value())
      prove late.shape is :trim(_, kept)
        and kept.value() == SpanValue.half_open(cut.value(), length.value())
      prove keeps_marker(early, time) and not keeps_marker(late, time)
    } else {
      prove keeps_marker(early, time) == time.is_below(cut.value())
      prove keeps_marker(late, time) == cut.value().is_at_most(time)
    }
  }
}

// In a path, step 0 of a repeat is its part, and step 1 is its break.
spec fn plays_step(repeat: Node<Int>, turn: Int, step: Int) -> Bool {
  repeat.child_of_turn(turn) == repeat.first_child + step
}

pub proof fn there_is_just_one_break_between_passes(repeat: Node<Int>, count: Int) {
  spec last = repeat.turn_count() - 1

  require count > 0, repeat.kind is :alternation(turns) and turns.count == count

  claim last + 1 == count + (count - 1)
  claim plays_step(repeat, 0, 0) and plays_step(repeat, last, 0)
  claim every turn in 0..last {
    (plays_step(repeat, turn, 0) and plays_step(repeat, turn + 1, 1))
      or (plays_step(repeat, turn, 1) and plays_step(repeat, turn + 1, 0))
  }
}

// Where no trim cuts a repeat with a break, nothing cuts any of its passes or breaks. They meet
// exactly, from the repeat's start to its end.
pub proof fn every_pass_plays_whole(nodes: [Node<Int>], repeat: VisitValue, turn: Int) {
  spec (node, inner) = (nodes[repeat.id], repeat.inner(nodes, turn))
  spec end = inner.start.plus(nodes[inner.id].length.value())

  require is_laid_out(nodes), 0 <= repeat.id < nodes.size, node.kind is :alternation(_)
  require 0 <= turn < node.turn_count(), repeat.visible == node.extent_at(repeat.start)

  claim inner.visible == nodes[inner.id].extent_at(inner.start)
  claim if turn == 0 { inner.start == repeat.start }
  claim end
    == if turn + 1 < node.turn_count() {
      repeat.inner(nodes, turn + 1).start
    } else {
      repeat.start.plus(node.length.value())
    }

  layout.node_fits(nodes, repeat.id)
  layout.turns_fit(nodes, repeat.id, turn)
  if node.kind is :alternation(turns) {
    (between, length) = (nodes[node.first_child + 1].length.value(), node.length.value())
    (from, to) = (turns.offset_of_turn(turn), turns.offset_of_turn(turn + 1))
    layout.node_fits(nodes, node.first_child + 1)
    alternation.turns_fill(turns, between, length)

    // The turn starts no sooner than the first, and ends no later than the last.
    alternation.turns_rise(turns, between, 0, turn)
    alternation.turns_rise(turns, between, turn + 1, node.turn_count())
    rational.zero_is_neutral(repeat.start, integer(0))
    rational.plus_associates(repeat.start, from, nodes[inner.id].length.value())
    prove inner.start == repeat.start.plus(from) and end == repeat.start.plus(to)
    rational.adding_never_lowers(repeat.start, from)
    rational.plus_keeps_order(length, to, repeat.start)
    rational.plus_commutes(repeat.start, to)
    rational.plus_commutes(repeat.start, length)
    time = SpanValue.closed(inner.start, end)
    prove repeat.visible.covers(time)
    layout.extent_is_within(nodes, inner.id, inner.start)
    span_value.covering_is_transitive(repeat.visible, time, nodes[inner.id].extent_at(inner.start))
  }
}

// An event is active from its start until just before its end.
spec fn is_active<T: Owned + Copy>(event: EventValue<T>, time: Rational) -> Bool {
  event.start.is_at_most(time) and time.is_below(event.end)
}

// A window has the events that share some time with it, and the markers that are in it.
spec fn is_in_window<T: Owned + Copy>(event: EventValue<T>, from: Rational, to: Rational) -> Bool {
  if event.start == event.end {
    return from.is_at_most(event.start) and event.start.is_below(to)
  }

  event.start.is_below(event.end)
    and from.is_below(to)
    and event.start.is_below(to)
    and from.is_below(event.end)
}

// Whether `answer` has just the events of `all` that `keep` accepts, and in the same order.
spec fn agrees<T: Owned + Copy>(
  answer: [Event<T>],
  all: [Event<T>],
  keep: fn(EventValue<T>) -> Bool,
) -> Bool {
  expected = values(all).filter(keep)
  is_permutation(values(answer), expected)
    and (not (can_sort(answer) and can_sort(all)) or identical(values(answer), expected))
}

pub proof fn events_are_in_order_of_their_starts(timeline: Timeline<Int>) {
  claim if timeline.events() returns all and can_sort(all) { listing.is_in_order(values(all)) }

  listing.by_start_is_in_order(timeline.leaves.unrolled(timeline.leaves.all_time()))
}

pub proof fn an_instant_agrees_with_the_full_list(timeline: Timeline<Int>, time: Ratio) {
  claim if timeline.events() returns all and timeline.at(time) returns active {
    agrees(events_of(active), all, event => is_active(event, time.value()))
  }

  if timeline.events() returns all and timeline.at(time) returns active {
    answers_agree(
      timeline.leaves,
      SpanValue.instant(time.value()),
      events_of(active),
      all,
      event => is_active(event, time.value()),
    )
  }
}

pub proof fn a_window_agrees_with_the_full_list(timeline: Timeline<Int>, from: Ratio, to: Ratio) {
  claim if timeline.events() returns all and timeline.events_in(from, to) returns within {
    agrees(within, all, event => is_in_window(event, from.value(), to.value()))
  }

  window = SpanValue.half_open(from.value(), to.value())
  prove every event in timeline.leaves.unrolled(timeline.leaves.all_time()) {
    window.catches(event.start, event.end) == is_in_window(event, from.value(), to.value())
  } by {
    span_value.what_a_window_catches(from.value(), to.value(), event.start, event.end)
  }

  if timeline.events() returns all and timeline.events_in(from, to) returns within {
    answers_agree(
      timeline.leaves,
      window,
      within,
      all,
      event => is_in_window(event, from.value(), to.value()),
    )
  }
}

pub proof fn playings_are_in_order_of_their_starts(timeline: Timeline<Int>) {
  claim if timeline.playings() returns all and can_sort(all) { listing.is_in_order(values(all)) }

  listing.by_start_is_in_order(timeline.sections.unrolled(timeline.sections.all_time()))
}

pub proof fn an_instant_agrees_with_all_the_playings(timeline: Timeline<Int>, time: Ratio) {
  claim if timeline.playings() returns all and timeline.playings_at(time) returns active {
    agrees(events_of(active), all, event => is_active(event, time.value()))
  }

  if timeline.playings() returns all and timeline.playings_at(time) returns active {
    answers_agree(
      timeline.sections,
      SpanValue.instant(time.value()),
      events_of(active),
      all,
      event => is_active(event, time.value()),
    )
  }
}

pub proof fn a_window_agrees_with_all_the_playings(
  timeline: Timeline<Int>,
  from: Ratio,
  to: Ratio,
) {
  claim if timeline.playings() returns all and timeline.playings_in(from, to) returns within {
    agrees(within, all, event => is_in_window(event, from.value(), to.value()))
  }

  window = SpanValue.half_open(from.value(), to.value())
  prove every event in timeline.sections.unrolled(timeline.sections.all_time()) {
    window.catches(event.start, event.end) == is_in_window(event, from.value(), to.value())
  } by {
    span_value.what_a_window_catches(from.value(), to.value(), event.start, event.end)
  }

  if timeline.playings() returns all and timeline.playings_in(from, to) returns within {
    answers_agree(
      timeline.sections,
      window,
      within,
      all,
      event => is_in_window(event, from.value(), to.value()),
    )
  }
}

proof fn answers_agree<T: Owned + Copy>(
  searched: Track<T>,
  window: SpanValue,
  answer: [Event<T>],
  all: [Event<T>],
  keep: fn(EventValue<T>) -> Bool,
) {
  spec unrolled = searched.unrolled(searched.all_time())

  require lists(all, unrolled), lists(answer, searched.unrolled(window))
  require every event in unrolled { window.catches(event.start, event.end) == keep(event) }

  claim agrees(answer, all, keep)

  track.a_window_filters(searched, window)

  // It doesn't matter whether events are left out before they're sorted or after.
  permutation_filter(values(all), unrolled, keep)
  listing.filtering_keeps_the_order(unrolled, keep)
}

pub proof fn an_instant_finds_its_part(boundaries: [Ratio], time: Ratio, part: Int) {
  require is_rising(boundaries), 0 <= part < boundaries.size - 1
  claim Span.instant(time).parts_touched(boundaries).has(part)
    == is_from_until(time, boundaries[part], boundaries[part + 1])
}

pub proof fn an_instant_finds_its_pass(period: Ratio, count: Int, time: Ratio, pass: Int) {
  // These are the time and the period over a common denominator.
  spec ticks = time.top() * period.bottom()
  spec ticks_per_pass = period.top() * time.bottom()

  require period.top() > 0, 0 <= ticks < count * ticks_per_pass, 0 <= pass < count

  claim if Span.instant(time).passes_touched(period, count) returns found {
    found.has(pass) == (pass * ticks_per_pass <= ticks < (pass + 1) * ticks_per_pass)
  }
}
