// What a timeline answers with.

import ./ratio { Ratio }

// One playing of a leaf. It's active from `start` until just before `end`.
pub data Event<T: Owned + Copy> {
  payload: T,

  // These are on the timeline's clock.
  start: Ratio,
  end: Ratio,

  // What the leaf's own clock shows at `start` and `end`. It goes from 0 to `duration`.
  local_start: Ratio,
  local_end: Ratio,
  duration: Ratio,
}
