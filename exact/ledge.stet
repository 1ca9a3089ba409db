// Says where a blank block lies if the margins above it would take it beyond the limit on lengths.
// This is only for claims.

import ./cursor { Cursor, Mark }
import ./shape { is_in_range }

// Where a gap that starts at `top` reaches, with as many of these margins as leave it in range.
pub spec fn last_in_range(top: Int, margins: [Int]) -> Int {
  y = top + most(margins) + least(margins)
  if is_in_range(y) or margins.is_empty() {
    y
  } else {
    last_in_range(top, margins[..margins.size - 1])
  }
}

// The same for the margins before a mark, where `lane` has passed them all, counting from `origin`.
pub spec fn ledge_above(lane: Cursor, origin: Int, mark: Mark) -> Int {
  opaque
  margins = lane.gaps.get(mark.stops) else lane.margins
  top = origin + (lane.stops.get(mark.stops - 1) else lane.start)
  last_in_range(top, margins.first_items(max(mark.merged, 0)))
}

pub spec fn most(margins: [Int]) -> Int {
  claim result >= 0 and every margin in margins { margin <= result }
  claim result == 0 or margins.has(result)

  last = margins.last() else return 0
  max(most(margins[..margins.size - 1]), last)
}

pub spec fn least(margins: [Int]) -> Int {
  claim result <= 0 and every margin in margins { margin >= result }
  claim result == 0 or margins.has(result)

  last = margins.last() else return 0
  min(least(margins[..margins.size - 1]), last)
}
