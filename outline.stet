// Makes a part's *outline*: another part, which has a leaf for each section and no others. Its
// events are the first part's playings, so they're cut, ordered and searched just as events are.
//
// Its lengths come from the laid-out nodes, so nothing in it stretches.

import ./layout { Node }
import ./ratio { Ratio }
import ./timelines { Name, Part, gap, leaf, parallel, sequence }

// The outline of one part. The silence at its ends is kept apart until it's needed, so that what
// has no name adds neither parts nor levels.
data Outline { before: Ratio = Ratio(0), part: Part<Text>, after: Ratio = Ratio(0) }

// A part that has sections. `speed` is that of what's inside it, against the timeline's clock.
data Source<T: Owned + Copy> { part: Part<T>, id: Int, speed: Ratio }

// `nodes` is the layout of `whole`.
pub fn of<T: Owned + Copy>(whole: Part<T>, nodes: [Node<T>]) -> Part<Text> {
  if not whole.has_sections { return sequence<Text>([]) }

  // Each part comes after the one that it's in, so this takes them from the inside out.
  var outlines = List<Outline?>.filled(nodes.size, none)
  var sources = sources_in(whole, nodes)
  while sources.pop() is some(source) {
    node = nodes[source.id]
    (first, stop) = (node.first_child, node.first_child + node.child_count)
    outline = source.outline(node.length, nodes[first..stop], outlines[first..stop]) catch problem {
      panic("a laid-out part's lengths make sense, but {problem}")
    }

    outlines[source.id] = outline
  }

  (outlines[layout.root] else panic("the whole has sections")).padded()
}

fn sources_in<T: Owned + Copy>(whole: Part<T>, nodes: [Node<T>]) -> List<Source<T>> {
  var sources: List<Source<T>> = [Source { part: whole, id: layout.root, speed: whole.speed }]
  var done = 0
  while done < sources.size {
    Source { part, id, speed } = copy sources[done]
    first = nodes[id].first_child
    match part.shape {
      :leaf(_, _) | :gap => {}
      :sequence(parts) | :parallel(parts) => {
        for position, inner in parts { add_source(edit sources, inner, first + position, speed) }
      }
      :repeat(inner, _) | :trim(inner, _) => add_source(edit sources, inner, first, speed)
      :alternation(inner, between, _) => {
        add_source(edit sources, inner, first, speed)
        add_source(edit sources, between, first + 1, speed)
      }
    }

    done += 1
  }

  sources
}

fn add_source<T: Owned + Copy>(
  edit sources: List<Source<T>>,
  part: Part<T>,
  id: Int,
  outer_speed: Ratio,
) {
  if part.has_sections {
    sources.push(Source { part, id, speed: outer_speed.mul(part.speed) })
  }
}

// `inside` has the outlines of those of its `children` that have sections.
fn Source.outline(self, length: Ratio, children: [Node<T>], inside: [Outline?]) -> Outline {
  var outline: Outline? = match @part.shape {
    :leaf(_, _) | :gap => none
    :sequence(_) => in_turn(children, inside)
    :parallel(_) => together(length, inside)
    :repeat(_, count) => inside[0].map(pass => Outline { part: pass.padded().repeated(count) })
    :alternation(_, _, count) => alternating(count, children, inside)
    :trim(_, kept) =>
      inside[0].map(whole => Outline { part: whole.padded().cut_to(kept.at_speed(@speed)) })
  }

  // A parallel group lists its parts as they're written, so each section precedes what's in it.
  var layers = List<Part<Text>>(), next = @part.name
  while take next is some(name) {
    layers.push(leaf_of(name, length, @speed))
    next = name.earlier
  }

  if not layers.is_empty() {
    if outline is some(inner) { layers.push(inner.padded()) }
    outline = Outline { part: if layers is [only] { only } else { parallel(layers) } }
  }

  forward = outline else panic("it has a name, or else something in it has")
  if @part.is_reversed { forward.reversed() } else { forward }
}

// Returns a leaf with a section's clock, for a part that takes `length` on the timeline's.
fn leaf_of(name: Name, length: Ratio, speed: Ratio) -> Part<Text> {
  // The speed and the direction that the part already had are inside the section, so they're
  // undone.
  rate = speed.div(name.speed)
  section = leaf(name.text, length.mul(rate)).at_speed(rate)
  if name.is_reversed { section.reversed() } else { section }
}

fn in_turn<T: Owned + Copy>(children: [Node<T>], inside: [Outline?]) -> Outline? {
  var parts = List<Part<Text>>(), before = Ratio(0), silence = Ratio(0)
  for position, child in children {
    outline = inside[position] else {
      silence = silence.add(child.length)
      continue
    }

    silence = silence.add(outline.before)
    if parts.is_empty() { before = silence } else { add_silence(edit parts, silence) }
    parts.push(outline.part)
    silence = outline.after
  }

  if parts.is_empty() { return none }
  Outline { before, part: if parts is [only] { only } else { sequence(parts) }, after: silence }
}

fn together(length: Ratio, inside: [Outline?]) -> Outline? {
  outlines = inside.filter_map(outline => outline)
  group = match outlines {
    [] => return none
    [only] => only
    else => Outline { part: parallel(outlines.map(outline => outline.padded())) }
  }

  Outline { ..group, after: length.sub(group.before).sub(group.part.natural_length) }
}

fn alternating<T: Owned + Copy>(count: Int, children: [Node<T>], inside: [Outline?]) -> Outline? {
  if inside.all(outline => outline is none) { return none }

  pass = inside[0]?.padded() else gap<Text>(children[0].length)
  between = inside[1]?.padded() else gap<Text>(children[1].length)
  Outline { part: pass.repeated_with_break(count, between) }
}

fn Outline.reversed(self) -> Outline {
  Outline { before: @after, part: @part.reversed(), after: @before }
}

fn Outline.padded(self) -> Part<Text> {
  if @before.sign() == 0 and @after.sign() == 0 { return @part }

  var parts = List<Part<Text>>()
  add_silence(edit parts, @before)
  parts.push(@part)
  add_silence(edit parts, @after)
  sequence(parts)
}

fn add_silence(edit parts: List<Part<Text>>, length: Ratio) {
  if length.sign() == 0 { return }
  parts.push(gap(length) catch _ { panic("a silence is made of laid-out lengths") })
}
