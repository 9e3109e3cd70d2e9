// A rough count of what's in a part, which says whether it's worth pruning.

// A trim of more parts than this is *large*. A smaller one is quicker to lay out than to prune.
const few_parts = 16

// `parts` counts the part and all that's in it. `large_trims` counts those that are side by side,
// so trims within trims are just one. Edits can double both, so each stops once it has said enough.
pub type Bulk { parts: u8 = 1, large_trims: u8 = 0 }
  where parts <= few_parts + 1 and large_trims <= 2

// The bulk of a part that has no others in it.
pub fn Bulk.new() -> Bulk { Bulk {} }

pub fn Bulk.plus(self, other: Bulk) -> Bulk {
  Bulk {
    parts: min(@parts + other.parts, few_parts + 1),
    large_trims: min(@large_trims + other.large_trims, 2),
  }
}

pub fn Bulk.trimmed(self) -> Bulk {
  is_first_large_trim = @parts > few_parts and @large_trims == 0
  @plus(Bulk { large_trims: if is_first_large_trim { 1 } else { 0 } })
}

pub fn Bulk.has_large_trim(self) -> Bool { @large_trims > 0 }

// Whether it has large trims side by side, which may be pieces of one part.
pub fn Bulk.is_spliced(self) -> Bool { @large_trims > 1 }
