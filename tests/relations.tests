// Says how the blocks and margins of a layout are related in its document.

import blockflow { Block, BlockId, Gap, Layout, Margin, Side }

pub fn is_inside(layout: Layout, block: BlockId, outer: BlockId) -> Bool {
  layout.blocks[block].parent is some(parent)
    and (parent == outer or is_inside(layout, parent, outer))
}

pub fn is_within(layout: Layout, block: BlockId, outer: BlockId) -> Bool {
  block == outer or is_inside(layout, block, outer)
}

// Whether a reader who goes through the document meets the first edge before the second.
pub fn comes_before(layout: Layout, a: (BlockId, Side), b: (BlockId, Side)) -> Bool {
  if a.0 == b.0 { return a.1 is :top and b.1 is :bottom }
  if is_inside(layout, b.0, a.0) { return a.1 is :top }
  if is_inside(layout, a.0, b.0) { return b.1 is :bottom }
  a.0 < b.0
}

// The ids of a document's columns.
pub fn columns_of<Leaf: Owned>(root: Block<Leaf>) -> List<BlockId> {
  var columns = List<BlockId>()
  for id, entry in root.in_order() {
    if entry.seat is not none { columns.push(id) }
  }

  columns
}

// Whether two blocks are, or are inside, different columns of one row.
pub fn are_side_by_side(layout: Layout, columns: [BlockId], a: BlockId, b: BlockId) -> Bool {
  columns.any(
    column => is_within(layout, a, column)
      and not is_within(layout, b, column)
      and layout.blocks[column].parent is some(row)
      and is_inside(layout, b, row)
  )
}

// Where one of a gap's margins is in the document. A spacing is above one of its group's blocks,
// and never above the first.
pub fn edge_of(layout: Layout, gap: Gap, margin: Margin) -> (BlockId, Side) {
  if margin.side is not :spacing {
    return (margin.block, if margin.side is :top { :top } else { :bottom })
  }

  for id in margin.block + 2..layout.blocks.size {
    if layout.blocks[id].parent == margin.block and layout.gap_above(id) == gap {
      return (id, :top)
    }
  }

  panic("a spacing lies between two of its group's blocks")
}
