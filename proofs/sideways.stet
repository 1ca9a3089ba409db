// Why rule 10 holds. A block's shape and its left edge come from its parent's and from styles, and
// none of that reads a spacing.

part of proved

proof fn nothing_moves_sideways(first: Layout, second: Layout, page: Space) {
  require first.is_exact(page), first.has_lanes(), second.is_exact(page)
  require differ_in_spacing(first.document(), second.document())

  claim first.blocks.size == second.blocks.size
  claim every id, block in first.blocks { is_in_line_with(block, second.blocks[id]) } by {
    opens_in_line(first, second.document(), id, page.room())
  }
}

proof fn opens_in_line(layout: Layout, others: [Item], id: Int, page: Room) {
  spec items = layout.document()

  require layout.has_lanes(),
    is_nested(others),
    differ_in_spacing(items, others),
    0 <= id < items.size

  claim opened(items, id, page).shape == opened(others, id, page).shape
    and opened(items, id, page).x == opened(others, id, page).x

  decreases id

  prove layout.is_in_tree(id)
  if layout.blocks[id].parent is some(parent) {
    opens_in_line(layout, others, parent, page)
    is_innermost(items, parent, id, page)
    is_innermost(others, parent, id, page)
    prove layout.is_in_tree(parent)
    (outer, other) = (opened(items, parent, page), opened(others, parent, page))
    if items[id].seat is some(seat) {
      wishes_alike(outer.division(), other.division())
      divides_alike(outer.division(), other.division(), seat.index)
    } else {
      shapes_alike(items[id].style, others[id].style, outer.shape.room())
    }
  }
}

// A block's parent is the innermost open block when it's entered.
proof fn is_innermost(items: [Item], parent: BlockId, id: Int, page: Room) {
  require is_nested(items), parent < id < items.size, is_parent(items, id, items[id].depth, parent)
  claim after(items[..id], page).leave_to(items[id].depth).open.last()
    == opened(items, parent, page)

  stays_open(items, parent, id, page)
}

proof fn shapes_alike(style: Style, other: Style, room: Room) {
  require is_respaced(style, other)
  claim wish_of(style, room) == wish_of(other, room)
    and shape_of(style, room) == shape_of(other, room)
}

proof fn wishes_alike(a: Division, b: Division) {
  require a.room == b.room, a.styles.size == b.styles.size
  require every index, style in a.styles { is_respaced(style, b.styles[index]) }

  claim every index in 0..a.styles.size { a.wish(index) == b.wish(index) }
}
