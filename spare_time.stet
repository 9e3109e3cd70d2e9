// How spare time is shared out. The layout, paths and pruning all go by this.
//
// A part's *stretch* is its spare time for each unit of weight. A speed scales times and weights
// alike, so a stretch is the same on every clock.

import ./ratio { Ratio }
import ./rational { Rational }
import ./timelines { Part }

pub spec fn stretched(length: Rational, weight: Rational, stretch: Rational) -> Rational {
  length.plus(stretch.times(weight))
}

// Returns how long a part plays with its spare time, on the clock of what it's in.
pub fn stretched_length<T: Owned + Copy>(part: Part<T>, stretch: Ratio) -> Ratio {
  spec natural = part.natural_length.value()
  spec weight = part.weight.value()

  claim result.value() == stretched(natural, weight, stretch.value())

  if part.weight.sign() == 0 {
    proof rational.zero_is_neutral(natural, stretch.value().times(weight))
    return part.natural_length
  }

  part.natural_length.add(stretch.mul(part.weight))
}

// What a part passes on to its children.
pub type Sharing =
  | nothing
  | by_weight(Ratio, Int)  // Its own stretch, for its first so many children. No others play.
  | to_fill(Ratio)         // Whatever makes each child last this long.

pub fn sharing_of<T: Owned + Copy>(part: Part<T>, stretch: Ratio) -> Sharing {
  match part.shape {
    :leaf(_, _) | :gap | :trim(_, _) => :nothing
    :sequence(parts) => :by_weight(stretch, parts.size)
    :parallel(_) => :to_fill(stretched_length(part, stretch).mul(part.speed))

    // It takes one pass to play the first child, and two to play the second, which is the break.
    :repeat(_, count) | :alternation(_, _, count) => :by_weight(stretch, count)
  }
}

// Returns the stretch of the child at `position`. What never plays gets no spare time.
pub fn Sharing.stretch_of<T: Owned + Copy>(self, child: Part<T>, position: Int) -> Ratio {
  match self {
    :nothing => Ratio(0)
    :by_weight(stretch, played) => if position < played { stretch } else { Ratio(0) }
    :to_fill(available) => stretch_to_fill(child, available)
  }
}

fn stretch_to_fill<T: Owned + Copy>(part: Part<T>, available: Ratio) -> Ratio {
  claim if not available.is_below(part.natural_length) { result.top() >= 0 }
  claim part.weight.top() == 0
    or stretched(part.natural_length.value(), part.weight.value(), result.value())
      == available.value()

  if part.weight.sign() == 0 { return Ratio(0) }
  proof stretch_fills(part.natural_length.value(), part.weight.value(), available.value())
  available.sub(part.natural_length).div(part.weight)
}

proof fn stretch_fills(length: Rational, weight: Rational, available: Rational) {
  spec stretch = available.minus(length).over(weight)

  require weight.top > 0

  claim stretched(length, weight, stretch) == available
  claim if length.is_at_most(available) { stretch.top >= 0 }

  rational.over_undoes_times(available.minus(length), weight)
  rational.minus_undoes_plus(available, length)
}
