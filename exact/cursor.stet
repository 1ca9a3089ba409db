// Says how margins merge on the way down the page, in numbers that have no limit. This is only for
// claims, and flow.stet is proved to agree with it. It doesn't know which block is which.

import ./shape { Shape, is_in_range }

// `stops` has where each band so far ends, and `gaps` has the margins in each. `margins` are those
// that are still merging, and `highest` and `lowest` are the largest positive and the most negative
// of them. `held` is a spacing that only merges when the gap closes, after `held_at` of them.
pub spec data Cursor {
  start: Int = 0,
  stops: [Int] = [],
  gaps: [[Int]] = [],
  margins: [Int] = [],
  highest: Int = 0,
  lowest: Int = 0,
  held: Int = 0,
  held_at: Int = 0,
}

// How much a cursor has passed.
pub spec data Mark { stops: Int = 0, merged: Int = 0 }

pub spec fn Cursor.mark(self) -> Mark { Mark { stops: @stops.size, merged: @margins.size } }

pub spec fn Cursor.y(self) -> Int { @stops.last() else @start }
pub spec fn Cursor.reach(self) -> Int { @y() + @highest + @lowest }

pub spec fn Cursor.fits(self) -> Bool {
  every stop in @stops { is_in_range(stop) }
}

pub spec fn Cursor.merge(self, margin: Int) -> Cursor {
  if margin > 0 {
    return Cursor { ..self, margins: @margins + [margin], highest: max(@highest, margin) }
  }

  if margin < 0 {
    return Cursor { ..self, margins: @margins + [margin], lowest: min(@lowest, margin) }
  }

  self
}

// How far it would reach with the spacing that's held.
pub spec fn Cursor.spaced_reach(self) -> Int { @y() + max(@highest, @held) + @lowest }

pub spec fn Cursor.hold(self, spacing: Int) -> Cursor {
  if spacing == 0 { self } else { Cursor { ..self, held: spacing, held_at: @margins.size } }
}

pub spec fn Cursor.spaced_margins(self) -> [Int] {
  if @held == 0 or not 0 <= @held_at <= @margins.size { return @margins }
  @margins[..@held_at] + [@held] + @margins[@held_at..]
}

pub spec fn Cursor.close_gap(self) -> Cursor {
  Cursor { start: @start, stops: @stops + [@spaced_reach()], gaps: @gaps + [@spaced_margins()] }
}

// Passes a band that isn't a gap, even if it has no height.
pub spec fn Cursor.step(self, distance: Int) -> Cursor {
  no_margins: [Int] = []
  Cursor { ..self, stops: @stops + [@y() + distance], gaps: @gaps + [no_margins] }
}

pub spec fn Cursor.move(self, distance: Int) -> Cursor {
  if distance == 0 { self } else { @step(distance) }
}

pub spec fn Cursor.enter(self, shape: Shape) -> Cursor {
  merged = @merge(shape.margin.top)
  if shape.above() == 0 { return merged }
  merged.close_gap().move(shape.border.top).move(shape.padding.top)
}

pub spec fn Cursor.add_content(self, height: Int) -> Cursor {
  if height == 0 { self } else { @close_gap().move(height) }
}

// The top of a block, the height of its content, and the cursor after it. An empty block has its
// top at `spaced_top` instead, if the spacing that's held goes on to merge.
pub spec data Exit { top: Int, height: Int, cursor: Cursor, spaced_top: Int? = none }

// `start` is the number of stops that there were before the block.
pub spec fn Cursor.leave(self, shape: Shape, start: Int) -> Exit {
  opaque
  is_empty_so_far = start == @stops.size
  is_empty = is_empty_so_far and shape.below() == 0 and shape.height.used(0) == 0
  exit = if is_empty {
    spaced_top: Int? = if @held == 0 { none } else { @spaced_reach() }
    Exit { top: @reach(), height: 0, cursor: self, spaced_top }
  } else {
    // There's no spacing below the last block that it holds.
    inside = if is_empty_so_far { @close_gap() } else { Cursor { ..self, held: 0, held_at: 0 } }
    inside.end_box(shape, inside.stops.get(start) else 0)
  }

  Exit { ..exit, cursor: exit.cursor.merge(shape.margin.bottom) }
}

pub spec fn Cursor.end_box(self, shape: Shape, top: Int) -> Exit {
  opaque
  closed = @close_gap()
  content_top = top + shape.above()
  natural = (if shape.below() > 0 { closed.y() } else { @y() }) - content_top
  height = shape.height.used(natural)
  if shape.below() == 0 and shape.height.preferred is none and height == natural {
    return Exit { top, height, cursor: self }
  }

  // Of the content's end, the gap's end and the bottom, the gap is cut off at the middle one.
  bottom = content_top + height
  cut = max(min(@y(), closed.y()), min(max(@y(), closed.y()), bottom))
  filled = closed.move(cut - closed.y()).move(bottom - cut)
  Exit { top, height, cursor: filled.move(shape.padding.bottom).move(shape.border.bottom) }
}

pub spec fn Exit.fits(self) -> Bool { is_in_range(@height) and @cursor.fits() }
