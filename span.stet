// Where a flow found a stacked block to lie, at the time that it left the block.

must only panic explicitly

import ./band { Edge }
import ./units { Length, Reach }

// An empty block's span only says where it is in its gap, and empty.stet may yet move it. So its
// top isn't held to the limit on lengths. If a spacing was being held above it, `spaced_top` is
// where it would be below that.
pub data Span {
  top: Reach,
  content_height: Length,
  top_edge: Edge,
  bottom_edge: Edge,
  spaced_top: Reach? = none,
}

// Only an empty block has its top and bottom edges at the same point in one gap.
pub fn Span.is_empty(self) -> Bool { @top_edge == @bottom_edge }
