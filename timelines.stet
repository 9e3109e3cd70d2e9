// Nested timelines over any payload, with exact times.
//
// Build a tree of Parts, and resolve it once into a Timeline. Then ask that how long each part is,
// which events fall in a window, or what's active at an instant.

pub module

import ./layout { Node }
import ./ratio

pub type Ratio = ratio.Ratio

// Why a part or a question was refused.
pub type Problem = negative_length(Ratio)

pub Problem is Shown {
  fn text(self) -> Text {
    match self {
      :negative_length(length) => "a length can't be negative, but this one is {length}"
    }
  }
}

// A piece of a timeline, whose leaves hold Ts. Copies share what's inside, so they're cheap.
pub type Part<T: Owned + Copy> {
  internal shape: Frozen<Shape<T>>,

  // How long it plays by itself.
  pub readonly natural_length: Ratio,
}

internal type Shape<T: Owned + Copy> =
  | leaf(T)
  | gap
  | sequence(List<Part<T>>)
  | parallel(List<Part<T>>)

// Plays `payload` for `duration`. If that's 0, it's a *marker*, such as a click or a snap cue,
// which is listed among the events but is never active.
pub fn leaf<T: Owned + Copy>(take payload: T, duration: Ratio) -> Part<T> fails Problem {
  check_length(duration)
  Part { shape: Frozen.of(:leaf(payload)), natural_length: duration }
}

// Plays nothing for `length`.
pub fn gap<T: Owned + Copy>(length: Ratio) -> Part<T> fails Problem {
  check_length(length)
  Part { shape: Frozen.of(:gap), natural_length: length }
}

// Plays the parts one after another.
pub fn sequence<T: Owned + Copy>(take parts: List<Part<T>>) -> Part<T> {
  var natural_length = Ratio(0)
  for part in parts { natural_length = natural_length.add(part.natural_length) }

  Part { shape: Frozen.of(:sequence(parts)), natural_length }
}

// Starts the parts together, and lasts as long as the longest.
pub fn parallel<T: Owned + Copy>(take parts: List<Part<T>>) -> Part<T> {
  var natural_length = Ratio(0)
  for part in parts { natural_length = natural_length.max(part.natural_length) }

  Part { shape: Frozen.of(:parallel(parts)), natural_length }
}

fn check_length(length: Ratio) fails Problem {
  if length.sign() < 0 { fail :negative_length(length) }
}

// A tree whose parts all have their final lengths and places. It starts at time 0.
pub type Timeline<T: Owned + Copy> { nodes: List<Node<T>> }

// Works out where everything goes. It visits each part once for each place where it's used.
pub fn Part.resolve(self) -> Timeline<T> { Timeline { nodes: layout.lay_out(self) } }

pub fn Timeline.length(self) -> Ratio { @nodes[layout.root].length }

// Returns how long a part plays, or none if there's no such part. Each step of `path` is a position
// among a group's parts as they were written.
pub fn Timeline.length_of(self, path: [Int]) -> Ratio? {
  var id = layout.root
  for position in path { id = try @nodes[id].child(position) }

  @nodes[id].length
}
