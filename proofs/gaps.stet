// Why rule 2 follows from the order of the gaps, and why margins that touch are in the same one.

part of proved

proof fn band_is_one_gap(layout: Layout, band: Band) {
  require layout.has_margins(), layout.is_in_order(), layout.has_band(band)
  claim if band.cause is :margins(gap) { is_one_gap(layout, gap.margins) }

  if band.cause is :margins(_) { margins_are_one_gap(layout, layout.position_of(band)) }
}

proof fn margins_are_one_gap(layout: Layout, gap: Int) {
  require layout.has_margins(), layout.is_in_order()
  claim is_one_gap(layout, layout.margins_at(gap))

  prove every a in layout.margins_at(gap) {
    is_margin_of(layout.blocks, a) and layout.gap_of(a.block, a.side) == gap
  }
}

proof fn block_merges(layout: Layout, id: Int, page: Space) {
  require layout.is_exact(page), 0 <= id < layout.blocks.size
  claim merges_where_it_touches(layout, id)

  items = layout.document()
  end = end_of(items, id + 1, items[id].depth)
  if items.get(end)?.depth == items[id].depth { sibling_starts_there(items, id, page.room()) }
  top_stays_open(items, id, page.room())
  bottom_stays_open(items, id, page.room())
  if id + 1 < end { last_child_ends_there(items, id, page.room()) }
}

// The cursor just before a block's bottom edge.
spec fn inside_end(items: [Item], id: Int, page: Room) -> Cursor {
  require 0 <= id < items.size

  after(items[..end_of(items, id + 1, items[id].depth)], page).leave_to(items[id].depth + 1).cursor
}

proof fn sibling_starts_there(items: [Item], id: Int, page: Room) {
  require is_nested(items), 0 <= id < items.size

  spec end = end_of(items, id + 1, items[id].depth)

  require items.get(end)?.depth == items[id].depth

  claim opened(items, end, page).start == exit_of(items, id, page).cursor.stops.size

  last_item_is_open(items, end, page)
}

proof fn top_stays_open(items: [Item], id: Int, page: Room) {
  require is_nested(items), 0 <= id < items.size

  spec block = opened(items, id, page)

  claim if block.shape.above() == 0 and (items[id].leaf else 0) == 0 {
    after(items[..id + 1], page).leave_to(items[id].depth + 1).cursor.stops.size == block.start
  }
}

proof fn bottom_stays_open(items: [Item], id: Int, page: Room) {
  require is_nested(items), 0 <= id < items.size

  spec block = opened(items, id, page)
  spec style = items[id].style
  spec (stops, exit) = (inside_end(items, id, page).stops, exit_of(items, id, page))

  claim if block.shape.below() == 0
      and style.height is :auto
      and style.min_height is :auto
      and style.max_height is :auto
      and (exit.height > 0 or stops.size == block.start) {
    exit.cursor.stops.size == stops.size
  }

  stays_open(items, id, end_of(items, id + 1, items[id].depth), page)
}

proof fn last_child_ends_there(items: [Item], id: Int, page: Room) {
  require is_nested(items), 0 <= id < items.size

  spec end = end_of(items, id + 1, items[id].depth)
  spec child = parent_of(items, end, items[id].depth + 2)

  require id + 1 < end

  claim id < child and exit_of(items, child, page).cursor == inside_end(items, id, page)

  last_item_is_open(items, end, page)
}
