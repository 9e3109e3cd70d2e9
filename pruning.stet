// Makes a part that plays just as another does, but without what its trims hide.
//
// An edit by cuts uses its part twice, so a tree of edits is twice as large as the one before. But
// the two uses keep different times, so following only what each keeps finds every piece once.
//
// Plain sequences, trims and fits are dissolved, and their pieces are put end to end. Any other
// part is a *frame*, which is built again around the pieces that are found in it. No piece can
// stretch, since each has been given its spare time. As in the layout, nothing here recurses.

import ./ratio { Ratio }
import ./span { Span }
import ./spare_time { Sharing, sharing_of, stretched_length }
import ./timelines { Part, gap, parallel, sequence }

// A part and its place in the frame around it, on the clock of what's inside that frame. Each part
// of a parallel group has its own `lane`, and so have a repeat's pass and its break.
data Piece<T: Owned + Copy> { part: Part<T>, start: Ratio, end: Ratio, lane: Int }

// A repeat's children.
const pass_position = 0
const break_position = 1

// A piece that's yet to be pruned. Only what's in `wanted` can be seen. Those spans are within the
// piece and in order, and there's at least one.
data Visit<T: Owned + Copy> { piece: Piece<T>, stretch: Ratio, wanted: List<Span> }

type Step<T: Owned + Copy> =
  | enter(Visit<T>)
  | leave(Visit<T>, Size)  // A frame, and how many pieces had been found before it.

type Pruning<T: Owned + Copy> { steps: List<Step<T>> = [], found: List<Piece<T>> = [] }

pub fn pruned<T: Owned + Copy>(whole: Part<T>) -> Part<T> {
  claim result.natural_length.value() == whole.natural_length.value()

  var pruning = Pruning<T> {}
  root = Piece { part: whole, start: Ratio(0), end: whole.natural_length, lane: 0 }
  pruning.offer(root, Ratio(0), [root.time()])
  pruning.run(whole.natural_length) catch problem { panic("pieces fit their part, but {problem}") }
}

fn Pruning.run(edit self, length: Ratio) -> Part<T> {
  claim if succeeds { result.natural_length.value() == length.value() }

  while @steps.pop() is some(step) {
    match take step {
      :enter(visit) => @enter(visit)
      :leave(frame, found_before) => @leave(frame, @found.split_off(found_before))
    }
  }

  together(@found, length)
}

// Plans to visit a piece, if any of it is wanted.
fn Pruning.offer(edit self, take piece: Piece<T>, stretch: Ratio, wanted: [Span]) {
  if is_unnamed_gap(piece.part) { return }

  var inside = within(wanted, piece.time())
  if inside.is_empty() { return }

  // Each repeat can split a span, and only edits make it worth keeping them all apart.
  if inside.size > 1 and not piece.part.bulk.is_spliced() { inside = [hull_of(inside)] }
  @steps.push(:enter(Visit { piece, stretch, wanted: inside }))
}

fn Pruning.enter(edit self, take visit: Visit<T>) {
  part = visit.piece.part
  if part.shape is :leaf(_, _) | :gap or (not part.bulk.has_large_trim() and visit.is_whole()) {
    return @keep(
      if part.weight.sign() == 0 { part } else { part.fitted(visit.piece.length()) },
      visit,
    )
  }

  if is_plain(part) { return @open(visit) }

  inside = visit.on_own_clock()
  @steps.push(:leave(visit, @found.size))
  @open(inside)
}

// Offers the parts that are inside one, so that they're visited in the order that they're written.
fn Pruning.open(edit self, visit: Visit<T>) {
  Visit { piece: outer, stretch, wanted } = visit
  (hull, below) = (hull_of(wanted), @steps.size)
  sharing = sharing_of(outer.part, stretch)
  match outer.part.shape {
    :leaf(_, _) | :gap => {}
    :sequence(parts) => {
      var start = outer.start
      for position, part in parts {
        share = sharing.stretch_of(part, position)
        end = start.add(stretched_length(part, share))
        if end.compare(hull.first.time) >= 0 {
          @offer(Piece { part, start, end, lane: outer.lane }, share, wanted)
          if end.compare(hull.last.time) > 0 { break }
        }

        start = end
      }
    }
    :parallel(parts) => {
      near = hull.shifted(outer.start.neg())
      for position, part in parts {
        if plainly_misses(part, near) { continue }
        (piece, share) = outer.child(sharing, position, outer.start)
        @offer(piece, share, wanted)
      }
    }
    :repeat(_, count) => {
      (pass, share) = outer.child(sharing, pass_position, Ratio(0))
      @offer(pass, share, folded(wanted, pass.end, count))
    }
    :alternation(_, _, count) => {
      (pass, pass_share) = outer.child(sharing, pass_position, Ratio(0))
      (pause, pause_share) = outer.child(sharing, break_position, Ratio(0))
      in_period = folded(wanted, pass.end.add(pause.end), count)
      @offer(pass, pass_share, in_period)
      @offer(pause, pause_share, in_period.map(span => span.shifted(pass.end.neg())))
    }
    :trim(_, kept) => {
      (whole, share) = outer.child(sharing, 0, outer.start.sub(kept.first.time))
      @offer(whole, share, within(wanted, kept.shifted(whole.start)))
    }
  }

  @steps[below..].reverse()
}

// Makes one piece of those that were found in a frame.
fn Pruning.leave(edit self, frame: Visit<T>, pieces: [Piece<T>]) {
  outer = frame.piece.part
  if outer.name is none {
    if pieces.is_empty() { return }
    if pieces is [only] and outer.shape is not :repeat(_, _) | :alternation(_, _, _) {
      return @found.push(only.out_of(frame.piece))
    }
  }

  inside = match outer.shape {
    :repeat(_, count) => together(pieces, frame.child_length(pass_position)).repeated(count)
    :alternation(_, _, count) => {
      split = pieces.partition_point(piece => piece.lane == pass_position)
      pass = together(pieces[..split], frame.child_length(pass_position))
      pass.repeated_with_break(count, together(pieces[split..], frame.child_length(break_position)))
    }
    else => together(pieces, frame.piece.length().mul(outer.speed))
  }

  @keep(inside.played_as(outer), frame)
}

// Puts `part` in place of the one that was visited. It's cut to what's wanted, so the trims that
// were around it aren't needed.
fn Pruning.keep(edit self, part: Part<T>, visit: Visit<T>) {
  hull = hull_of(visit.wanted)
  @found.push(Piece {
    part: if visit.is_whole() { part } else { part.cut_to(hull.shifted(visit.piece.start.neg())) },
    start: hull.first.time,
    end: hull.last.time,
    lane: visit.piece.lane,
  })
}

fn Visit.is_whole(self) -> Bool { hull_of(@wanted).covers(@piece.time()) }

fn Visit.child_length(self, position: Int) -> Ratio {
  proved require 0 <= position < @piece.part.shape.child_count()

  child = @piece.part.shape.child(position)
  stretched_length(child, sharing_of(@piece.part, @stretch).stretch_of(child, position))
}

// The same visit, as it's seen from inside the part's speed and direction.
fn Visit.on_own_clock(self) -> Visit<T> {
  (part, length) = (@piece.part, @piece.length())
  var wanted = @wanted.map(span => {
    forward = span.shifted(@piece.start.neg())
    as_written = if part.is_reversed { forward.mirrored(length) } else { forward }
    as_written.at_speed(Ratio(1).div(part.speed))
  })

  if part.is_reversed { wanted.reverse() }
  piece = Piece { part, start: Ratio(0), end: length.mul(part.speed), lane: 0 }
  Visit { piece, stretch: @stretch, wanted }
}

fn Piece.time(self) -> Span { Span.closed(@start, @end) }
fn Piece.length(self) -> Ratio { @end.sub(@start) }

// Returns one of this part's children, in a lane of its own from `start`, and then its stretch.
fn Piece.child(self, sharing: Sharing, position: Int, start: Ratio) -> (Piece<T>, Ratio) {
  proved require 0 <= position < @part.shape.child_count()

  part = @part.shape.child(position)
  stretch = sharing.stretch_of(part, position)
  end = start.add(stretched_length(part, stretch))
  (Piece { part, start, end, lane: @lane + position }, stretch)
}

// A lone piece can take on its frame's speed and direction, and do without the frame.
fn Piece.out_of(self, frame: Piece<T>) -> Piece<T> {
  speed = frame.part.speed
  (part, from, to) = (@part.at_speed(speed), @start.div(speed), @end.div(speed))
  if frame.part.is_reversed {
    Piece { ..frame, part: part.reversed(), start: frame.end.sub(to), end: frame.end.sub(from) }
  } else {
    Piece { ..frame, part, start: frame.start.add(from), end: frame.start.add(to) }
  }
}

// Plays each piece in its place, and takes `length` in all.
fn together<T: Owned + Copy>(pieces: [Piece<T>], length: Ratio) -> Part<T> {
  claim if succeeds { result.natural_length.value() == length.value() }

  lanes = pieces.chunks_by(piece => piece.lane).map(lane => in_turn(lane))
  (if lanes is [only] { only } else { parallel(lanes) }).fitted(length)
}

fn in_turn<T: Owned + Copy>(pieces: [Piece<T>]) -> Part<T> {
  var parts = List<Part<T>>(), now = Ratio(0)
  for piece in pieces {
    if piece.start != now { parts.push(gap(piece.start.sub(now))) }
    parts.push(piece.part)
    now = piece.end
  }

  if parts is [only] { only } else { sequence(parts) }
}

fn is_plain<T: Owned + Copy>(part: Part<T>) -> Bool {
  part.shape is :sequence(_) | :trim(_, _) | :parallel([_])
    and part.name is none
    and part.speed == Ratio(1)
    and not part.is_reversed
}

fn is_unnamed_gap<T: Owned + Copy>(part: Part<T>) -> Bool {
  part.shape is :gap and part.name is none
}

// Whether a part is over before `span`, or is a cue that's still waiting after it. Each piece of a
// sheet asks this of all its cues, which is much quicker than to visit them.
fn plainly_misses<T: Owned + Copy>(part: Part<T>, span: Span) -> Bool {
  if part.weight.sign() == 0 and part.natural_length.compare(span.first.time) < 0 { return true }

  part.shape is :sequence([wait, ..])
    and wait.natural_length.compare(span.last.time) > 0
    and is_unnamed_gap(wait)
    and is_plain(part)
}

fn hull_of(spans: [Span]) -> Span {
  Span { first: spans[0].first, last: spans[spans.size - 1].last }
}

fn within(spans: [Span], limit: Span) -> List<Span> {
  var inside = spans.map(span => span.intersection(limit))
  inside.retain(span => not span.is_empty())
  inside
}

// Returns what's wanted of any of a repeat's periods, counting from the start of that period.
fn folded(wanted: [Span], period: Ratio, count: Int) -> List<Span> {
  var spans = List<Span>()
  for span in wanted {
    // If there's a third period then the second is whole, so the rest add nothing.
    touched = span.passes_touched(period, count)
    for pass in touched.start..min(touched.stop, touched.start + 2) {
      in_pass = span.shifted(period.mul(Ratio(Int(pass))).neg())
      spans.push(in_pass.intersection(Span.closed(Ratio(0), period)))
    }
  }

  spans.sort_with((a, b) => a.first.is_before(b.first))
  var merged = List<Span>()
  for span in spans {
    if edit merged.last() is some(earlier) and span.first.time.compare(earlier.last.time) <= 0 {
      if earlier.last.is_before(span.last) { earlier.last = span.last }
    } else {
      merged.push(span)
    }
  }

  merged
}
