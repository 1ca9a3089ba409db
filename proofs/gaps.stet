// Why rule 2 follows from the order of the gaps, and why margins that touch are in the same one.

part of proved

proof fn band_is_one_gap(layout: Layout, band: Band) {
  require layout.has_margins(), layout.is_in_order(), layout.has_lanes(), layout.has_band(band)
  claim if band.cause is :margins(gap) { is_one_gap(layout, gap.margins, layout.stop_of(band)) }

  if band.cause is :margins(_) { margins_are_one_gap(layout, layout.stop_of(band)) }
}

proof fn margins_are_one_gap(layout: Layout, gap: Stop) {
  require layout.has_margins(), layout.is_in_order(), layout.has_lanes()
  claim is_one_gap(layout, layout.margins_at(gap), gap)

  prove every a in layout.margins_at(gap) {
    every b in layout.margins_at(gap) {
      every id in 0..layout.blocks.size {
        are_together(layout, layout.place_of(a, gap), layout.place_of(b, gap), id)
      }
    }
  } by {
    stay_on_one_side(layout, layout.place_of(a, gap), layout.place_of(b, gap), id, gap)
    stay_in_one_column(layout, layout.place_of(a, gap), layout.place_of(b, gap), id, gap)
  }
}

proof fn stay_on_one_side(layout: Layout, a: Place, b: Place, id: Int, gap: Stop) {
  require layout.is_in_order(), layout.has_lanes(), 0 <= id < layout.blocks.size
  require layout.has_place(a, gap), layout.has_place(b, gap)
  claim are_on_one_side(layout, a, b, id)

  if layout.gap_of(id, :top).lane == gap.lane {
    prove layout.are_ordered(a.block, id) and layout.are_ordered(id, a.block)
    prove layout.are_ordered(b.block, id) and layout.are_ordered(id, b.block)
  } else if layout.is_closed(id, :top) or layout.is_closed(id, :bottom) {
    is_not_between(layout, a, b, id, gap)
    is_not_between(layout, b, a, id, gap)
  }
}

// Whether one of a block's edges comes after one margin and before another.
spec fn is_between(layout: Layout, a: Place, b: Place, id: Int, side: Side) -> Bool {
  layout.comes_before(a.block, a.side, id, side) and layout.comes_before(id, side, b.block, b.side)
}

// A block that isn't empty keeps each row around it from being empty, and one of those would be in
// the gap's own lane.
proof fn is_not_between(layout: Layout, a: Place, b: Place, id: Int, gap: Stop) {
  require layout.is_in_order(), layout.has_lanes(), 0 <= id < layout.blocks.size
  require layout.has_place(a, gap), layout.has_place(b, gap)
  require layout.gap_of(id, :top).lane != gap.lane, layout.is_nonempty(id)
  claim not is_between(layout, a, b, id, :top) and not is_between(layout, a, b, id, :bottom)
  decreases id

  if is_between(layout, a, b, id, :top) or is_between(layout, a, b, id, :bottom) {
    row = row_around(layout, id)
    is_in_a_row_between(layout, a, b, id, gap)
    if layout.gap_of(row, :top).lane != gap.lane { is_not_between(layout, a, b, row, gap) }
  }
}

spec fn row_around(layout: Layout, id: Int) -> Int {
  layout.blocks.get(layout.owner_of(id))?.parent else -1
}

proof fn is_in_a_row_between(layout: Layout, a: Place, b: Place, id: Int, gap: Stop) {
  spec row = row_around(layout, id)

  require layout.has_lanes(), 0 <= id < layout.blocks.size
  require layout.has_place(a, gap), layout.has_place(b, gap)
  require layout.gap_of(id, :top).lane != gap.lane, layout.is_nonempty(id)
  require is_between(layout, a, b, id, :top) or is_between(layout, a, b, id, :bottom)

  claim 0 <= row < id and not layout.is_column(row) and layout.is_nonempty(row)
  claim (a.block == row and a.side is :top) or layout.comes_before(a.block, a.side, row, :top)
  claim (b.block == row and b.side is :bottom) or layout.comes_before(row, :bottom, b.block, b.side)

  (outer, inner) = (layout.owner_of(a.block), layout.owner_of(id))
  owner_is_nearest(layout, a.block)
  owner_is_nearest(layout, b.block)
  owner_is_nearest(layout, id)
  owners_differ(layout, a.block, id)
  prove layout.is_in_tree(a.block) and layout.is_in_tree(b.block) and layout.is_in_tree(id)
  if outer >= 0 {
    prove layout.is_in_tree(outer)
    prove layout.is_within(id, outer)
  }

  prove layout.is_in_tree(inner) and layout.is_in_tree(row)
  is_in_a_column_of(layout, a.block, row)
  is_in_a_column_of(layout, b.block, row)
}

proof fn owners_differ(layout: Layout, a: Int, b: Int) {
  require layout.has_lanes(), 0 <= a < layout.blocks.size, 0 <= b < layout.blocks.size
  claim (layout.owner_of(a) == layout.owner_of(b))
    == (layout.gap_of(a, :top).lane == layout.gap_of(b, :top).lane)
}

// All that's inside a row is in one of its columns.
proof fn is_in_a_column_of(layout: Layout, id: Int, row: Int) {
  require layout.has_lanes(), 0 <= id < layout.blocks.size
  require layout.document().get(row) is some(item) and not item.columns.is_empty()
  claim if row < id and layout.is_within(id, row) { layout.owner_of(id) > row }
  decreases id

  if layout.blocks[id].parent is some(parent) { is_in_a_column_of(layout, parent, row) }
}

proof fn stay_in_one_column(layout: Layout, a: Place, b: Place, id: Int, gap: Stop) {
  require layout.has_lanes(), layout.is_in_order(), 0 <= id < layout.blocks.size
  require layout.has_place(a, gap), layout.has_place(b, gap)
  claim are_in_one_column(layout, a, b, id)

  // Both margins have the same nearest column, and any other that holds one holds that column.
  owner = layout.owner_of(a.block)
  owner_is_nearest(layout, a.block)
  owner_is_nearest(layout, b.block)
  prove layout.are_ordered(b.block, b.block)
  if layout.is_within(owner, id) { is_nested_in(layout, owner, id) }
}

proof fn side_by_side_in_outline(layout: Layout, lines: [Line<Int>], upper: Int, lower: Int) {
  require layout.has_lanes(), has_outline(layout.document(), lines)
  require 0 <= upper < layout.blocks.size, 0 <= lower < layout.blocks.size
  claim layout.is_before(upper, lower) or lower <= upper or is_within_line(lines, lower, upper)
  claim if layout.are_side_by_side(upper, lower) { are_side_by_side(lines, upper, lower) }

  prove every column in 0..layout.blocks.size {
    if layout.divides(column, upper, lower) { are_side_by_side(lines, upper, lower) }
  } by {
    prove layout.is_in_tree(column) and layout.is_in_tree(layout.blocks[column].parent else -1)
  }
}

proof fn block_merges(layout: Layout, id: Int, page: Space) {
  require layout.is_exact(page), layout.has_lanes(), 0 <= id < layout.blocks.size
  claim merges_where_it_touches(layout, id)

  items = layout.document()
  end = end_of(items, id + 1, items[id].depth)
  if items[id].seat is none {
    if items.get(end)?.depth == items[id].depth { sibling_merges(layout, id, end, page) }
    if items[id].columns.is_empty() { children_merge(layout, id, page) }
  }
}

// Siblings are in one lane, so the same position is the same gap.
proof fn sibling_merges(layout: Layout, id: Int, next: Int, page: Space) {
  spec items = layout.document()

  require layout.is_exact(page), layout.has_lanes(), 0 <= id < items.size, items[id].seat is none
  require next == end_of(items, id + 1, items[id].depth), items.get(next)?.depth == items[id].depth

  claim layout.gap_of(next, :top) == layout.gap_of(id, :bottom)

  prove layout.is_in_tree(id) and layout.is_in_lane(id)
  prove layout.is_in_tree(next) and layout.is_in_lane(next)
  prove layout.blocks[next].parent == layout.blocks[id].parent
  sibling_starts_there(items, id, page.room())
}

// Each claim has the same two reasons: the blocks are in one lane, and no gap closes between them.
proof fn children_merge(layout: Layout, id: Int, page: Space) {
  spec items = layout.document()

  require layout.is_exact(page), layout.has_lanes(), 0 <= id < items.size
  require items[id].seat is none, items[id].columns.is_empty()

  spec end = end_of(items, id + 1, items[id].depth)
  spec style = items[id].style
  spec is_open_above = not layout.is_closed(id, :top) and (items[id].leaf else 0) == 0
  spec is_open_below =
    not layout.is_closed(id, :bottom) and can_grow(style) and style.min_height is :auto
  spec last_child = parent_of(items, end, items[id].depth + 2)

  claim if is_open_above and id + 1 < end {
    layout.gap_of(id + 1, :top) == layout.gap_of(id, :top)
  } by {
    // The first child is in its parent's lane, and entering the parent closed no gap.
    is_in_parents_lane(layout, id + 1, id)
    top_stays_open(items, id, page.room())
  }

  claim if is_open_above and is_open_below and id + 1 == end {
    layout.gap_of(id, :top) == layout.gap_of(id, :bottom)
  } by {
    top_stays_open(items, id, page.room())
    bottom_stays_open(items, id, page.room())
  }

  claim if is_open_below and id + 1 < end and layout.blocks[id].content.height > 0 {
    layout.gap_of(last_child, :bottom) == layout.gap_of(id, :bottom)
  } by {
    has_exits_height(layout, id, page)
    is_in_parents_lane(layout, last_child, id)
    bottom_stays_open(items, id, page.room())
    last_child_ends_there(items, id, page.room())
  }
}

proof fn has_exits_height(layout: Layout, id: Int, page: Space) {
  spec items = layout.document()

  require layout.is_exact(page), 0 <= id < items.size, items[id].seat is none

  claim layout.blocks[id].content.height == exit_of(items, id, page.room()).height
}

proof fn is_in_parents_lane(layout: Layout, child: Int, parent: Int) {
  spec items = layout.document()

  require layout.has_lanes(), 0 <= parent < child < items.size, items[parent].columns.is_empty()
  require child < end_of(items, parent + 1, items[parent].depth),
    items[child].depth == items[parent].depth + 1

  claim items[child].seat is none
    and layout.gap_of(child, :top).lane == layout.gap_of(parent, :top).lane

  prove layout.is_in_tree(child) and layout.is_in_lane(child)
}

// The cursor just before a block's bottom edge.
spec fn inside_end(items: [Item], id: Int, page: Room) -> Cursor {
  require 0 <= id < items.size

  after(items[..end_of(items, id + 1, items[id].depth)], page).leave_to(items[id].depth + 1).cursor
}

proof fn sibling_starts_there(items: [Item], id: Int, page: Room) {
  require is_nested(items), 0 <= id < items.size

  spec end = end_of(items, id + 1, items[id].depth)

  require items.get(end)?.depth == items[id].depth, items[id].seat is none, items[end].seat is none

  claim opened(items, end, page).start == exit_of(items, id, page).cursor.stops.size

  stays_open(items, id, end, page)
}

proof fn top_stays_open(items: [Item], id: Int, page: Room) {
  require is_nested(items), 0 <= id < items.size, items[id].seat is none

  spec block = opened(items, id, page)

  claim if block.shape.above() == 0 and (items[id].leaf else 0) == 0 {
    after(items[..id + 1], page).leave_to(items[id].depth + 1).cursor.stops.size == block.start
  }
}

proof fn bottom_stays_open(items: [Item], id: Int, page: Room) {
  require is_nested(items),
    0 <= id < items.size,
    items[id].seat is none,
    items[id].columns.is_empty()

  spec block = opened(items, id, page)
  spec style = items[id].style
  spec (stops, exit) = (inside_end(items, id, page).stops, exit_of(items, id, page))

  claim if block.shape.below() == 0
      and style.height is :auto
      and style.min_height is :auto
      and style.max_height is :auto
      and (exit.height > 0 or stops.size == block.start) {
    exit.cursor.stops.size == stops.size
  }

  stays_open(items, id, end_of(items, id + 1, items[id].depth), page)
}

proof fn last_child_ends_there(items: [Item], id: Int, page: Room) {
  require is_nested(items), 0 <= id < items.size

  spec end = end_of(items, id + 1, items[id].depth)
  spec child = parent_of(items, end, items[id].depth + 2)

  require id + 1 < end, items[child].seat is none

  claim id < child and exit_of(items, child, page).cursor == inside_end(items, id, page)

  stays_open(items, child, end, page)
}
