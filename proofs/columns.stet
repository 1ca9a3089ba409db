// Why a column fills its row, and doesn't stick out of one that can grow.

part of proved

proof fn column_stands(layout: Layout, lines: [Line<Int>], id: Int, page: Space) {
  require has_outline(layout.document(), lines), layout.is_exact(page), layout.has_lanes()
  require 0 <= id < lines.size, lines[id].seat is not none
  claim stands_in_row(layout.blocks, lines, id)

  (items, room) = (layout.document(), page.room())
  prove layout.is_in_tree(id)
  if layout.blocks[id].parent is some(row) {
    prove layout.is_in_tree(row) and parent_of(items, id, items[id].depth) == row
    end = end_of(items, row + 1, items[row].depth)
    prove every child in row + 1..end {
      items[child].depth > items[row].depth + 1 or items[child].seat is not none
    } by {
      prove layout.is_in_tree(child)
    }

    takes_its_offer(layout, lines, id, page)
    takes_its_offer(layout, lines, row, page)
    (own, outer) = (opened(items, id, room), opened(items, row, room))
    has_no_bounds(own.shape, own.x, lines[id], offer_to(layout.blocks, lines, id, page))
    has_no_bounds(outer.shape, outer.x, lines[row], offer_to(layout.blocks, lines, row, page))
    last_item_is_open(items, id, room)
    is_tallied(items, row, id, end, room)
    row_has_tallied_height(items, row, room)
    is_in_row_site(items, row, id, room)
    (spot, around) = (spot_of(items, id, room), spot_of(items, row, room))
    prove lies_at(layout.blocks[id], spot) and lies_at(layout.blocks[row], around)
  }
}

proof fn is_in_row_site(items: [Item], row: Int, column: Int, page: Room) {
  require is_nested(items), 0 <= row < column < items.size
  require parent_of(items, column, items[column].depth) == row
  require items[row].seat is none, items[column].seat is not none

  spec spot = spot_of(items, column, page)
  spec around = spot_of(items, row, page)

  claim around.height == exit_of(items, row, page).height
  claim spot.top == around.top + around.shape.above() + spot.shape.margin.top
  claim spot.height == grown_height(spot.shape, exit_of(items, column, page).cursor, around.height)

  prove opened(items, column, page).seat is not none and opened(items, row, page).seat is none
}

proof fn has_no_bounds(shape: Shape, x: Int, line: Line<Int>, offer: Offer) {
  require takes(shape, x, line, offer)
  claim shape.height.minimum >= 0
  claim if can_grow(line.style) {
    shape.height.preferred is none and shape.height.maximum is none
  }
}

// The state inside a row, just after the column that ends at `count`.
spec fn inside_row(items: [Item], row: Int, count: Int, page: Room) -> State {
  require 0 <= row < count <= items.size

  after(items[..count], page).leave_to(items[row].depth + 1)
}

proof fn leaves_column(items: [Item], row: Int, column: Int, page: Room) {
  require is_nested(items), 0 <= row < column < items.size
  require items[column].depth == items[row].depth + 1, items[column].seat is not none

  spec before = inside_row(items, row, column, page)
  spec later = inside_row(items, row, end_of(items, column + 1, items[column].depth), page)

  claim later.cursor == before.cursor
  claim later.tally
    == before.tally.add(opened(items, column, page).shape, exit_of(items, column, page).cursor)

  end = end_of(items, column + 1, items[column].depth)
  stays_open(items, column, end, page)
}

// Whether the items from a row's first child to `end` are all its columns, or inside them.
spec fn are_columns(items: [Item], row: Int, end: Int) -> Bool {
  0 <= row < end <= items.size
    and (items.get(end)?.depth else 0) <= items[row].depth + 1
    and every child in row + 1..end {
      items[child].depth > items[row].depth + (if items[child].seat is none { 1 } else { 0 })
    }
}

// A row's tally is at least as tall as each column that has been left.
proof fn is_tallied(items: [Item], row: Int, column: Int, end: Int, page: Room) {
  spec shape = opened(items, column, page).shape

  require is_nested(items), are_columns(items, row, end), row < column < end
  require items[column].depth == items[row].depth + 1

  claim inside_row(items, row, end, page).tally.tallest is some(tallest)
    and tallest
      >= outer_height(shape, shape.height.used(exit_of(items, column, page).cursor.reach()))

  decreases end

  last = parent_of(items, end, items[row].depth + 2)
  leaves_column(items, row, last, page)
  if last > column { is_tallied(items, row, column, last, page) }
}

// A row's cursor is put aside as it was entered, and comes back after each column.
proof fn row_waits(items: [Item], row: Int, end: Int, page: Room) {
  require is_nested(items), are_columns(items, row, end)
  claim inside_row(items, row, end, page).cursor == inside_row(items, row, row + 1, page).cursor
  decreases end

  if end > row + 1 {
    last = parent_of(items, end, items[row].depth + 2)
    leaves_column(items, row, last, page)
    row_waits(items, row, last, page)
  }
}

proof fn row_has_tallied_height(items: [Item], row: Int, page: Room) {
  require is_nested(items), 0 <= row < items.size

  spec end = end_of(items, row + 1, items[row].depth)
  spec shape = opened(items, row, page).shape

  require are_columns(items, row, end),
    shape.height.minimum >= 0,
    shape.above() >= 0,
    shape.below() >= 0
  require items[row].seat is none, items[row].leaf is none, not items[row].columns.is_empty()

  claim exit_of(items, row, page).height == inside_row(items, row, end, page).tally.height(shape)

  row_waits(items, row, end, page)
  stays_open(items, row, end, page)
  before = after(items[..row], page).leave_to(items[row].depth).cursor
  passes_columns(before, shape, inside_row(items, row, end, page).tally)
}

proof fn passes_columns(before: Cursor, shape: Shape, tally: Tally) {
  require shape.height.minimum >= 0, shape.above() >= 0, shape.below() >= 0
  claim tally.pass(shape, before.enter(shape)).leave(shape, before.stops.size).height
    == tally.height(shape)
}
