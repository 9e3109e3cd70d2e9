// Why the lengths that are laid out add up.

part of layout

pub proof fn node_fits<T: Owned + Copy>(nodes: [Node<T>], id: Int) {
  spec node = nodes[id]

  require is_laid_out(nodes), 0 <= id < nodes.size

  claim id < node.first_child and node.child_count >= 0
  claim node.first_child + node.child_count <= nodes.size and node.length.top() >= 0
  claim if node.kind is :leaf(leaf) { (leaf.duration.top() <= 0) == (node.length.top() == 0) }
  claim if node.kind is :sequence(times) {
    times.size == node.child_count + 1 and span.is_rising(times)
  }

  claim if node.kind is :repeat(count) {
    node.child_count == 1
      and count >= 0
      and nodes[node.first_child].length.value().times(integer(count)) == node.length.value()
  }

  claim if node.kind is :alternation(turns) {
    node.child_count == 2
      and turns.has_room()
      and turns.is_made_of(
        nodes[node.first_child].length.value(),
        nodes[node.first_child + 1].length.value(),
        node.length.value(),
      )
  }

  claim if node.kind is :trim(kept) {
    node.child_count == 1
      and kept.length() == node.length.value()
      and kept.lies_within(nodes[node.first_child].length.value())
  }

  lengths = nodes.map(each => each.length.value())
  prove node.fits(id, lengths)
  if node.kind is :alternation(_) {
    (pass, between) = (node.first_child, node.first_child + 1)
    rational.adding_never_lowers(lengths[pass], lengths[between])
  }
}

// Each turn is a later node's, and in a sequence or a repeat it ends just as the next one starts.
pub proof fn turns_fit<T: Owned + Copy>(nodes: [Node<T>], id: Int, turn: Int) {
  spec node = nodes[id]
  spec child = nodes[node.child_of_turn(turn)]

  require is_laid_out(nodes), 0 <= id < nodes.size, 0 <= turn < node.turn_count()

  claim id < node.child_of_turn(turn) < nodes.size
  claim if node.kind is :sequence(_) | :repeat(_) | :alternation(_) {
    node.offset_of_turn(child, turn).plus(child.length.value())
      == node.offset_of_turn(child, turn + 1)
  }

  lengths = nodes.map(each => each.length.value())
  prove node.fits(id, lengths)
  rational.one_more_time(child.length.value(), turn)
  if node.kind is :alternation(turns) {
    node_fits(nodes, id)
    alternation.turns_meet(turns, nodes[node.first_child + 1].length.value(), turn)
  }
}

pub proof fn extent_is_within<T: Owned + Copy>(nodes: [Node<T>], id: Int, start: Rational) {
  require is_laid_out(nodes), 0 <= id < nodes.size
  claim SpanValue.closed(start, start.plus(nodes[id].length.value()))
    .covers(nodes[id].extent_at(start))

  node_fits(nodes, id)
  if nodes[id].kind is :trim(kept) {
    (first, last) = (kept.first.time.value(), kept.last.time.value())
    rational.plus_commutes(first, start.minus(first))
    rational.minus_undoes_plus(start, first)
    rational.plus_associates(start, last, first.negated())
  }
}

pub proof fn extent_moves<T: Owned + Copy>(node: Node<T>, start: Rational, delay: Rational) {
  claim node.extent_at(start.plus(delay)) == node.extent_at(start).shifted(delay)

  rational.terms_swap(start, node.length.value(), delay)
  if node.kind is :trim(kept) {
    span_value.shifts_add_up(kept.value(), start.minus(kept.first.time.value()), delay)
  }
}

proof fn still_fits<T: Owned + Copy>(
  node: Node<T>,
  id: Int,
  lengths: [Rational],
  more: [Rational],
) {
  require id >= 0, node.fits(id, lengths)
  claim node.fits(id, lengths + more)
}

// A part that has no weight, or is given no spare time, is only changed by the speeds around it.
proof fn unstretched<T: Owned + Copy>(placed: Placed<T>) {
  spec natural = placed.part.natural_length.value()

  require placed.stretch.top() == 0 or placed.part.weight.top() == 0

  claim placed.final_length() == natural.over(placed.outer_speed.value())
  claim if placed.outer_speed.value() == integer(1) { placed.final_length() == natural }

  rational.zero_is_neutral(natural, placed.stretch.value().times(placed.part.weight.value()))
}

proof fn never_squeezed<T: Owned + Copy>(placed: Placed<T>) {
  spec natural = placed.part.natural_length.value()

  claim natural.over(placed.outer_speed.value()).is_at_most(placed.final_length())

  extra = placed.stretch.value().times(placed.part.weight.value())
  rational.adding_never_lowers(natural, extra)
  rational.times_keeps_order(natural.plus(extra), natural, placed.outer_speed.value().inverse())
}

proof fn stretching_scales(
  length: Rational,
  weight: Rational,
  stretch: Rational,
  factor: Rational,
) {
  claim stretched(length, weight, stretch).times(factor)
    == stretched(length.times(factor), weight.times(factor), stretch)

  rational.times_distributes(length, stretch.times(weight), factor)
  rational.times_associates(stretch, weight, factor)
}

// A part's length on the clock of what's inside it.
proof fn on_own_clock<T: Owned + Copy>(placed: Placed<T>) {
  spec speed = placed.part.speed.value()
  spec (natural, weight) = (placed.part.natural_length.value(), placed.part.weight.value())
  spec own = stretched(natural.times(speed), weight.times(speed), placed.stretch.value())

  claim placed.final_length().times(placed.inner_speed()) == own
  claim placed.final_length() == own.over(placed.inner_speed())
  claim if weight.top == 0 { own == natural.times(speed) }
  claim if placed.final_length().top == 0 { placed.final_length() == integer(0) }

  rational.speeds_cancel(
    stretched(natural, weight, placed.stretch.value()),
    speed,
    placed.outer_speed.value(),
  )
  stretching_scales(natural, weight, placed.stretch.value(), speed)
  rational.over_undoes_times(placed.final_length(), placed.inner_speed())
  if weight.top == 0 {
    rational.zero_is_neutral(
      natural.times(speed),
      placed.stretch.value().times(weight.times(speed)),
    )
  }
}

spec fn Placed.is_inside(self, parent: Placed<T>) -> Bool {
  @outer_speed.value() == parent.inner_speed()
}

// Whether this has the part's measures, and shares its parent's spare time.
spec fn Placed.is_turn_of(self, parent: Placed<T>, part: Part<T>) -> Bool {
  @is_inside(parent)
    and @stretch.value() == parent.stretch.value()
    and @part.natural_length.value() == part.natural_length.value()
    and @part.weight.value() == part.weight.value()
}

// Whether this way of sharing passes on all the part's spare time.
spec fn Placed.shares_by(self, sharing: Sharing) -> Bool {
  match @part.shape {
    :leaf(_, _) | :gap | :trim(_, _) => sharing is :nothing
    :sequence(parts) => identical(sharing, :by_weight(@stretch, parts.size))
    :parallel(_) => sharing is :to_fill(length) and length.value() == @available()
    :repeat(_, count) | :alternation(_, _, count) => identical(sharing, :by_weight(@stretch, count))
  }
}

// Whether this has its share of the parent's spare time, as the child at `position`.
spec fn Placed.is_child_of(self, parent: Placed<T>, position: Int) -> Bool {
  @is_inside(parent) and match parent.part.shape {
    :leaf(_, _) | :gap => false
    :sequence(parts) => 0 <= position < parts.size and @is_turn_of(parent, parts[position])
    :parallel(_) => @fills_group(parent.final_length())
    :repeat(part, count) => count == 0 or @is_turn_of(parent, part)
    :alternation(part, _, count) if position == 0 => count == 0 or @is_turn_of(parent, part)
    :alternation(_, between, count) => count <= 1 or @is_turn_of(parent, between)
    :trim(part, _) =>
      @stretch.top() == 0 and @part.natural_length.value() == part.natural_length.value()
  }
}

proof fn children_fill<T: Owned + Copy>(parent: Placed<T>, children: [Placed<T>]) {
  require children.size == parent.part.shape.child_count()
  require every position, child in children { child.is_child_of(parent, position) }
  claim parent.is_filled_by(children)

  match parent.part.shape {
    :leaf(_, _) | :gap | :parallel(_) => {}
    :sequence(parts) => sequence_is_filled(parent, parts, children)
    :repeat(_, count) => repeat_is_filled(parent, children[0], count)
    :alternation(_, _, count) => alternation_is_filled(parent, children[0], children[1], count)
    :trim(_, _) => unstretched(children[0])
  }
}

proof fn sequence_is_filled<T: Owned + Copy>(
  parent: Placed<T>,
  parts: [Part<T>],
  children: [Placed<T>],
) {
  require parent.part.shape is :sequence(written) and identical(written, parts)
  require children.size == parts.size,
    every at, child in children { child.is_turn_of(parent, parts[at]) }
  claim total(final_lengths(children)) == parent.final_length()

  on_own_clock(parent)
  stretched_lengths_add_up(
    final_lengths(children),
    lengths_of(parts),
    weights_of(parts),
    parent.stretch.value(),
    parent.inner_speed(),
  )
}

proof fn stretched_lengths_add_up(
  finals: [Rational],
  lengths: [Rational],
  weights: [Rational],
  stretch: Rational,
  speed: Rational,
) {
  require finals.size == lengths.size == weights.size
  require every at, final in finals {
    final == stretched(lengths[at], weights[at], stretch).over(speed)
  }

  claim total(finals) == stretched(total(lengths), total(weights), stretch).over(speed)

  if finals.size == 0 {
    rational.zero_is_neutral(speed, stretched(integer(0), integer(0), stretch).over(speed))
  } else {
    last = finals.size - 1
    stretched_lengths_add_up(finals[..last], lengths[..last], weights[..last], stretch, speed)
    (length, weight) = (total(lengths[..last]), total(weights[..last]))
    stretching_adds(length, weight, lengths[last], weights[last], stretch)
    rational.times_distributes(
      stretched(length, weight, stretch),
      stretched(lengths[last], weights[last], stretch),
      speed.inverse(),
    )
  }
}

proof fn stretching_adds(
  a: Rational,
  a_weight: Rational,
  b: Rational,
  b_weight: Rational,
  stretch: Rational,
) {
  claim stretched(a, a_weight, stretch).plus(stretched(b, b_weight, stretch))
    == stretched(a.plus(b), a_weight.plus(b_weight), stretch)

  (a_extra, b_extra) = (stretch.times(a_weight), stretch.times(b_weight))
  rational.times_distributes(a_weight, b_weight, stretch)
  rational.plus_associates(a.plus(a_extra), b, b_extra)
  rational.terms_swap(a, a_extra, b)
  rational.plus_associates(a.plus(b), a_extra, b_extra)
}

proof fn repeat_is_filled<T: Owned + Copy>(parent: Placed<T>, child: Placed<T>, count: Int) {
  require parent.part.shape is :repeat(part, passes)
    and passes == count
    and (count == 0 or child.is_turn_of(parent, part))
  claim child.final_length().times(integer(count)) == parent.final_length()

  on_own_clock(parent)
  turns_add_up(parent, child, child.part, count)
}

proof fn alternation_is_filled<T: Owned + Copy>(
  parent: Placed<T>,
  pass: Placed<T>,
  pause: Placed<T>,
  count: Int,
) {
  require parent.part.shape is :alternation(part, between, passes)
    and passes == count
    and (count == 0 or pass.is_turn_of(parent, part))
    and (count <= 1 or pause.is_turn_of(parent, between))
  claim total_of(count, pass.final_length(), pause.final_length()) == parent.final_length()

  if parent.part.shape is :alternation(part, between, _) {
    (passes, breaks, stretch) = (integer(count), integer(max(count - 1, 0)), parent.stretch.value())
    (a, a_weight) = (part.natural_length.value().times(passes), part.weight.value().times(passes))
    (b, b_weight) =
      (between.natural_length.value().times(breaks), between.weight.value().times(breaks))
    on_own_clock(parent)
    turns_add_up(parent, pass, part, count)
    turns_add_up(parent, pause, between, max(count - 1, 0))
    stretching_adds(a, a_weight, b, b_weight, stretch)
    rational.times_distributes(
      stretched(a, a_weight, stretch),
      stretched(b, b_weight, stretch),
      parent.inner_speed().inverse(),
    )
  }
}

// How long `count` turns of a child take. If there are none, its stretch doesn't matter.
proof fn turns_add_up<T: Owned + Copy>(
  parent: Placed<T>,
  child: Placed<T>,
  part: Part<T>,
  count: Int,
) {
  spec (natural, weight) = (part.natural_length.value(), part.weight.value())
  spec (times, stretch) = (integer(count), parent.stretch.value())

  require count == 0 or child.is_turn_of(parent, part)

  claim child.final_length().times(times)
    == stretched(natural.times(times), weight.times(times), stretch).over(parent.inner_speed())

  own = stretched(natural, weight, stretch)
  stretching_scales(natural, weight, stretch, times)
  rational.factors_swap(own, times, parent.inner_speed().inverse())
  if count == 0 {
    rational.zero_is_neutral(own, child.final_length().times(times))
    rational.zero_is_neutral(own, own.times(times).over(parent.inner_speed()))
  }
}

// A parallel group's length on its own clock is all that it has to offer.
spec fn Placed.available(self) -> Rational { @final_length().times(@inner_speed()) }

proof fn has_room<T: Owned + Copy>(parent: Placed<T>, part: Part<T>) {
  spec own = parent.part.natural_length.value().times(parent.part.speed.value())

  require part.natural_length.value().is_at_most(own)

  claim part.natural_length.value().is_at_most(parent.available())

  on_own_clock(parent)
  rational.adding_never_lowers(
    own,
    parent.stretch.value().times(parent.part.weight.value().times(parent.part.speed.value())),
  )
}

proof fn group_is_filled<T: Owned + Copy>(parent: Placed<T>, child: Placed<T>) {
  spec (natural, weight) = (child.part.natural_length.value(), child.part.weight.value())

  require child.is_inside(parent), natural.is_at_most(parent.available())
  require weight.top == 0 or stretched(natural, weight, child.stretch.value()) == parent.available()

  claim child.fills_group(parent.final_length())

  rational.over_undoes_times(parent.final_length(), parent.inner_speed())
  if weight.top == 0 {
    unstretched(child)
    rational.times_keeps_order(parent.available(), natural, parent.inner_speed().inverse())
  }
}
