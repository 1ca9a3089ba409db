// Why rules 5 and 6 follow from where exact/document.stet puts each block.

part of proved

proof fn block_is_sized(layout: Layout, lines: [Line<Int>], id: Int, page: Space) {
  require has_outline(layout.document(), lines), layout.is_exact(page), 0 <= id < lines.size

  spec offer = offer_to(layout.blocks, lines, id, page)

  claim is_sized(layout.blocks[id], lines[id].style, offer)

  takes_its_offer(layout, lines, id, page)
  exit_keeps_bounds(layout.document(), id, page.room())
  spot_is_sized(
    layout.blocks[id],
    spot_of(layout.document(), id, page.room()),
    lines[id].style,
    offer,
  )
}

spec fn takes(shape: Shape, x: Int, style: Style, offer: Offer) -> Bool {
  shape == shape_of(style, Room { width: offer.width, height: offer.height })
    and x == offer.left + shape.margin.left + shape.before()
}

// Whether some content would give a block this height.
spec fn is_used(shape: Shape, height: Int) -> Bool { shape.height.used(height) == height }

proof fn spot_is_sized(block: Placed, spot: Spot, style: Style, offer: Offer) {
  require lies_at(block, spot),
    takes(spot.shape, spot.x, style, offer),
    is_used(spot.shape, spot.height)
  claim is_sized(block, style, offer)
}

proof fn takes_its_offer(layout: Layout, lines: [Line<Int>], id: Int, page: Space) {
  require has_outline(layout.document(), lines), layout.is_exact(page), 0 <= id < lines.size

  spec own = opened(layout.document(), id, page.room())

  claim takes(own.shape, own.x, lines[id].style, offer_to(layout.blocks, lines, id, page))

  decreases id

  if layout.blocks[id].parent is some(parent) {
    takes_its_offer(layout, lines, parent, page)
    stays_open(layout.document(), parent, id, page.room())
    exit_keeps_bounds(layout.document(), parent, page.room())
  }
}

proof fn exit_keeps_bounds(items: [Item], id: Int, page: Room) {
  require is_nested(items), 0 <= id < items.size
  claim is_used(opened(items, id, page).shape, exit_of(items, id, page).height)

  end = end_of(items, id + 1, items[id].depth)
  stays_open(items, id, end, page)
  leave_keeps_bounds(
    after(items[..end], page).leave_to(items[id].depth + 1).cursor,
    opened(items, id, page),
  )
}

proof fn leave_keeps_bounds(cursor: Cursor, block: Open) {
  claim is_used(block.shape, cursor.leave(block.shape, block.start).height)
}
