// Why rule 2 follows from the order of the gaps, and why margins that touch are in the same one.

part of proved

proof fn band_is_one_gap(layout: Layout, band: Band) {
  require layout.has_margins(), layout.is_in_order(), layout.has_band(band)
  claim if band.cause is :margins(gap) { is_one_gap(layout, gap.margins) }

  if band.cause is :margins(_) { margins_are_one_gap(layout, layout.position_of(band)) }
}

proof fn margins_are_one_gap(layout: Layout, gap: Int) {
  require layout.has_margins(), layout.is_in_order()
  claim is_one_gap(layout, layout.margins_at(gap))

  prove every a in layout.margins_at(gap) {
    is_margin_of(layout.blocks, a) and layout.gap_of(a.block, a.side) == gap
  }
}

proof fn block_merges(layout: Layout, id: Int, page: Space) {
  require layout.is_exact(page), 0 <= id < layout.blocks.size
  claim merges_where_it_touches(layout, id)

  rows = layout.document()
  end = end_of(rows, id + 1, rows[id].depth)
  if rows.get(end)?.depth == rows[id].depth { sibling_starts_there(rows, id, page.room()) }
  top_stays_open(rows, id, page.room())
  bottom_stays_open(rows, id, page.room())
  if id + 1 < end { last_child_ends_there(rows, id, page.room()) }
}

// The cursor just before a block's bottom edge.
spec fn inside_end(rows: [Row], id: Int, page: Room) -> Cursor {
  require 0 <= id < rows.size

  after(rows[..end_of(rows, id + 1, rows[id].depth)], page).leave_to(rows[id].depth + 1).cursor
}

proof fn sibling_starts_there(rows: [Row], id: Int, page: Room) {
  require is_nested(rows), 0 <= id < rows.size

  spec end = end_of(rows, id + 1, rows[id].depth)

  require rows.get(end)?.depth == rows[id].depth

  claim opened(rows, end, page).start == exit_of(rows, id, page).cursor.stops.size

  last_row_is_open(rows, end, page)
}

proof fn top_stays_open(rows: [Row], id: Int, page: Room) {
  require is_nested(rows), 0 <= id < rows.size

  spec block = opened(rows, id, page)

  claim if block.shape.above() == 0 and (rows[id].leaf else 0) == 0 {
    after(rows[..id + 1], page).leave_to(rows[id].depth + 1).cursor.stops.size == block.start
  }
}

proof fn bottom_stays_open(rows: [Row], id: Int, page: Room) {
  require is_nested(rows), 0 <= id < rows.size

  spec block = opened(rows, id, page)
  spec style = rows[id].style
  spec (stops, exit) = (inside_end(rows, id, page).stops, exit_of(rows, id, page))

  claim if block.shape.below() == 0
      and style.height is :auto
      and style.min_height is :auto
      and style.max_height is :auto
      and (exit.height > 0 or stops.size == block.start) {
    exit.cursor.stops.size == stops.size
  }

  stays_open(rows, id, end_of(rows, id + 1, rows[id].depth), page)
}

proof fn last_child_ends_there(rows: [Row], id: Int, page: Room) {
  require is_nested(rows), 0 <= id < rows.size

  spec end = end_of(rows, id + 1, rows[id].depth)
  spec child = parent_of(rows, end, rows[id].depth + 2)

  require id + 1 < end

  claim id < child and exit_of(rows, child, page).cursor == inside_end(rows, id, page)

  last_row_is_open(rows, end, page)
}
