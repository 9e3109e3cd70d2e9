// Nested timelines over any payload, with exact times.

pub module

import ./ratio

pub type Ratio = ratio.Ratio
