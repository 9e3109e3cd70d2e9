import timelines { Part, Ratio, flexible_gap, gap, leaf, sequence }

// Three sets of 30, with a rest of 10 between them.
pub fn exercise(count: Int = 3) -> Part<Text> {
  leaf<Text>("squat", "30").named("set").repeated_with_break(count, gap<Text>("10").named("rest"))
}

fn round() -> Part<Text> {
  sequence<Text>([leaf("squat", "30"), flexible_gap<Text>().named("rest")]).named("round")
}

pub fn plan() -> Part<Text> {
  sequence([leaf<Text>("jog", "60").named("warm-up"), round().repeated(3)]).fitted("210")
}

// Cuts a part in two at `time`, and puts `clip` between the pieces.
pub fn inserted(part: Part<Int>, time: Ratio, clip: Part<Int>) -> Part<Int> {
  sequence([part.trimmed("0", time), clip, part.trimmed(time, part.natural_length)])
}

pub fn removed(part: Part<Int>, from: Ratio, to: Ratio) -> Part<Int> {
  sequence([part.trimmed("0", from), part.trimmed(to, part.natural_length)])
}
