// Why rules 5, 6 and 8 follow from where exact/document.stet puts each block.

part of proved

proof fn block_is_sized(layout: Layout, lines: [Line<Int>], id: Int, page: Space) {
  require has_outline(layout.document(), lines),
    layout.is_exact(page),
    layout.has_lanes(),
    0 <= id < lines.size

  spec offer = offer_to(layout.blocks, lines, id, page)

  claim is_sized(layout.blocks[id], lines[id], offer)

  takes_its_offer(layout, lines, id, page)
  spot_keeps_bounds(layout.document(), id, page.room())
  spot_is_sized(layout.blocks[id], spot_of(layout.document(), id, page.room()), lines[id], offer)
}

spec fn takes(shape: Shape, x: Int, line: Line<Int>, offer: Offer) -> Bool {
  if line.seat is some(seat) {
    offer.columns.get(seat.index) == line.style
      and shape == division_of(offer).shape(seat.index)
      and x == division_of(offer).content_x(seat.index)
  } else {
    shape == shape_of(line.style, Room { width: offer.width, height: offer.height })
      and x == offer.left + shape.margin.left + shape.before()
  }
}

// Whether some content would give a block this height.
spec fn is_used(shape: Shape, height: Int) -> Bool { shape.height.used(height) == height }

proof fn spot_is_sized(block: Placed, spot: Spot, line: Line<Int>, offer: Offer) {
  require lies_at(block, spot),
    takes(spot.shape, spot.x, line, offer),
    is_used(spot.shape, spot.height)
  claim is_sized(block, line, offer)
}

proof fn offers_its_room(shape: Shape, x: Int, height: Int, line: Line<Int>, offer: Offer) {
  require takes(shape, x, line, offer), is_used(shape, height)
  claim shape.room().height
    == if extent_of(line.style.height, offer.height) is none { none } else { height }
}

proof fn takes_its_offer(layout: Layout, lines: [Line<Int>], id: Int, page: Space) {
  require has_outline(layout.document(), lines),
    layout.is_exact(page),
    layout.has_lanes(),
    0 <= id < lines.size

  spec own = opened(layout.document(), id, page.room())

  claim takes(own.shape, own.x, lines[id], offer_to(layout.blocks, lines, id, page))

  decreases id

  items = layout.document()
  prove layout.is_in_tree(id)
  if layout.blocks[id].parent is some(parent) {
    takes_its_offer(layout, lines, parent, page)
    stays_open(items, parent, id, page.room())
    last_item_is_open(items, id, page.room())
    spot_keeps_bounds(items, parent, page.room())
    outer = opened(items, parent, page.room())
    height = layout.blocks[parent].content.height
    offers_its_room(
      outer.shape,
      outer.x,
      height,
      lines[parent],
      offer_to(layout.blocks, lines, parent, page),
    )
    prove layout.is_in_tree(parent) and outer.columns == lines[parent].columns
    prove after(items[..id], page.room()).leave_to(items[id].depth).open.last() == outer
  }
}

proof fn spot_keeps_bounds(items: [Item], id: Int, page: Room) {
  require is_nested(items), 0 <= id < items.size
  claim is_used(opened(items, id, page).shape, spot_of(items, id, page).height)

  end = end_of(items, id + 1, items[id].depth)
  stays_open(items, id, end, page)
  own = opened(items, id, page)
  inside = after(items[..end], page).leave_to(items[id].depth + 1)
  leave_keeps_bounds(inside.cursor, own)
  leave_keeps_bounds(inside.tally.pass(own.shape, inside.cursor), own)
}

proof fn leave_keeps_bounds(cursor: Cursor, block: Open) {
  claim is_used(block.shape, cursor.leave(block.shape, block.start).height)
}
