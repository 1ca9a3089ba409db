// Where a flow found a stacked block to lie, at the time that it left the block.

must only panic explicitly

import ./band { Edge }
import ./units { Length, Reach }

// Where a block came to lie. The top of an empty block isn't held to the limit on lengths yet,
// since it may still move to its parent's. If a spacing was being held above it, `spaced_top` is
// where it would be below that.
pub data Span {
  top: Reach,
  content_height: Length,
  top_edge: Edge,
  bottom_edge: Edge,
  spaced_top: Reach? = none,
}

// Only an empty block has its top and bottom edges at the same point in one gap.
pub fn Span.is_empty(self) -> Bool { @top_edge == @bottom_edge }

// An empty block lies below the spacing that was held, unless its group's blocks ended in that gap.
pub fn Span.settle(self, group_end: Edge?) -> Span {
  top = @spaced_top else return self
  if @top_edge.gap == group_end?.gap { return self }
  passed = Size.of(@top_edge.passed + 1) else panic("the spacing is in the gap")
  edge = Edge { ..@top_edge, passed }
  Span { top, content_height: 0, top_edge: edge, bottom_edge: edge }
}
