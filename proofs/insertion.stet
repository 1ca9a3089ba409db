// Why rule 3 holds. Once the empty block has been left, the two documents are in the same state, so
// every other block is entered and left in the same way.

part of proved

// Two documents, where `longer` has one more item at `at`.
spec data Pair { items: [Item], longer: [Item], at: Int, page: Room }

spec fn Pair.is_insertion(self) -> Bool {
  is_nested(@items)
    and is_nested(@longer)
    and @longer.size == @items.size + 1
    and 0 <= @at <= @items.size
    and would_be_blank(@longer[@at])
    and (@longer[@at].leaf else 0) == 0
    and (@at == @items.size or @items[@at].depth <= @longer[@at].depth)
    and (every id, item in @items {
      other = @longer[new_id(id, @at)]
      other.depth == item.depth
        and other.style == item.style
        and other.seat == item.seat
        and other.columns == item.columns
    })
    and every id in 0..@items.size { @measures_alike(id) }
}

// A leaf has the same height in both documents, if it has the same width.
spec fn Pair.measures_alike(self, id: Int) -> Bool {
  opaque
  other = new_id(id, @at)
  0 <= id < @items.size
    and other < @longer.size
    and (opened(@items, id, @page).shape.width != opened(@longer, other, @page).shape.width
      or @items[id].leaf == @longer[other].leaf)
}

spec fn is_alike(a: State, b: State) -> Bool {
  a.page == b.page and a.cursor == b.cursor and a.tally == b.tally and a.open == b.open
}

// Whether the two documents are in the same state after these many items, once they're at `depth`.
spec fn Pair.meets(self, count: Int, other: Int, depth: Int) -> Bool {
  0 <= count <= @items.size
    and 0 <= other <= @longer.size
    and is_alike(
      after(@items[..count], @page).leave_to(depth),
      after(@longer[..other], @page).leave_to(depth),
    )
}

// The number of blocks that are open after `count` items.
spec fn open_after(items: [Item], count: Int) -> Int { (items.get(count - 1)?.depth else -1) + 1 }

proof fn leave_alike(a: State, b: State, inner: Int, outer: Int) {
  require 0 <= outer <= inner, inner <= a.open.size, inner <= b.open.size
  require is_alike(a.leave_to(inner), b.leave_to(inner))
  claim is_alike(a.leave_to(outer), b.leave_to(outer))
  decreases inner - outer

  if outer < inner { leave_alike(a, b, inner, outer + 1) }
}

proof fn blank_block_changes_nothing(state: State, item: Item) {
  require would_be_blank(item)
  claim is_alike(state.enter(item).leave_to(state.open.size), state)
}

// The states meet again just after the empty block.
proof fn meets_across(pair: Pair, depth: Int) {
  spec at = pair.at

  require pair.is_insertion(), 0 <= depth <= pair.longer[at].depth
  require pair.meets(at, at, pair.longer[at].depth)

  claim pair.meets(at, at + 1, depth)

  extra = pair.longer[at]
  last_item_is_open(pair.items, at, pair.page)

  // This is the only place where it matters that the block is empty.
  blank_block_changes_nothing(after(pair.longer[..at], pair.page).leave_to(extra.depth), extra)
  leave_alike(
    after(pair.items[..at], pair.page),
    after(pair.longer[..at + 1], pair.page),
    extra.depth,
    depth,
  )
}

// If the states meet before an item, they meet after it.
proof fn meets_after_item(pair: Pair, id: Int, depth: Int) {
  spec other = new_id(id, pair.at)

  require pair.is_insertion(), 0 <= id < pair.items.size, 0 <= depth <= pair.items[id].depth + 1
  require pair.meets(id, other, pair.items[id].depth)

  claim pair.meets(id + 1, other + 1, depth)

  last_item_is_open(pair.items, id + 1, pair.page)
  prove pair.measures_alike(id)
  a = after(pair.items[..id + 1], pair.page)
  b = after(pair.longer[..other + 1], pair.page)
  leave_alike(a, b, a.open.size, depth)
}

// `other` is the same point in the longer document. At the empty block, it can be on either side.
proof fn always_meets(pair: Pair, count: Int, other: Int, depth: Int) {
  require pair.is_insertion(),
    0 <= count <= pair.items.size,
    0 <= depth <= open_after(pair.items, count)
  require (other == count and count <= pair.at) or (other == count + 1 and count >= pair.at)
  require other != pair.at + 1 or depth <= pair.longer[pair.at].depth
  claim pair.meets(count, other, depth)
  decreases other

  if other == pair.at + 1 {
    always_meets(pair, count, count, pair.longer[pair.at].depth)
    meets_across(pair, depth)
  } else {
    if count > 0 {
      always_meets(pair, count - 1, other - 1, pair.items[count - 1].depth)
      meets_after_item(pair, count - 1, depth)
    }
  }
}

proof fn opens_alike(pair: Pair, id: Int) {
  require pair.is_insertion(), 0 <= id < pair.items.size
  claim opened(pair.items, id, pair.page) == opened(pair.longer, new_id(id, pair.at), pair.page)

  always_meets(pair, id, new_id(id, pair.at), pair.items[id].depth)
}

// An item of the longer document, in terms of the shorter.
proof fn depths_alike(pair: Pair) {
  require pair.is_insertion()
  claim every id, item in pair.longer {
    id == pair.at or item.depth == pair.items[if id < pair.at { id } else { id - 1 }].depth
  }
}

proof fn exits_alike(pair: Pair, id: Int) {
  require pair.is_insertion(), 0 <= id < pair.items.size
  claim exit_of(pair.items, id, pair.page) == exit_of(pair.longer, new_id(id, pair.at), pair.page)
  claim inner_end_of(pair.items, id, pair.page)
    == inner_end_of(pair.longer, new_id(id, pair.at), pair.page)

  depths_alike(pair)
  depth = pair.items[id].depth
  end = end_of(pair.items, id + 1, depth)
  other = end_of(pair.longer, new_id(id, pair.at) + 1, depth)

  always_meets(pair, end, other, depth + 1)
}

proof fn sites_alike(pair: Pair, id: Int) {
  require pair.is_insertion(), 0 <= id < pair.items.size
  claim site_of(pair.items, id, pair.page) == site_of(pair.longer, new_id(id, pair.at), pair.page)
  decreases id

  depths_alike(pair)
  parent = parent_of(pair.items, id, pair.items[id].depth)
  opens_alike(pair, id)
  exits_alike(pair, id)
  always_meets(pair, pair.items.size, pair.longer.size, 0)
  if parent >= 0 { sites_alike(pair, parent) }
}

proof fn nothing_moves(first: Layout, second: Layout, at: Int, page: Space) {
  spec pair = Pair { items: first.document(), longer: second.document(), at, page: page.room() }

  require first.is_exact(page), second.is_exact(page), pair.is_insertion()

  claim is_unmoved(first, second, at)

  always_meets(pair, pair.items.size, pair.longer.size, 0)
  prove foot_of(pair.items, pair.page) == foot_of(pair.longer, pair.page)
  prove every id in 0..pair.items.size {
    spot_of(pair.items, id, pair.page) == spot_of(pair.longer, new_id(id, at), pair.page)
  } by {
    sites_alike(pair, id)
  }
}

proof fn blank_block_has_no_height(pair: Pair) {
  spec spot = spot_of(pair.longer, pair.at, pair.page)

  require pair.is_insertion()

  claim spot.shape.above() + spot.height + spot.shape.below() == 0

  extra = pair.longer[pair.at]
  depths_alike(pair)
  prove end_of(pair.longer, pair.at + 1, extra.depth) == pair.at + 1
  last_item_is_open(pair.longer, pair.at, pair.page)
  prove exit_of(pair.longer, pair.at, pair.page)
    == after(pair.longer[..pair.at], pair.page).leave_to(extra.depth).enter(extra).exit()
}

// A canvas holds both documents or neither, so the smallest is the same.
proof fn canvas_stays(first: Layout, second: Layout, at: Int, page: Space) {
  spec pair = Pair { items: first.document(), longer: second.document(), at, page: page.room() }

  require first.is_exact(page), second.is_exact(page), pair.is_insertion()
  require first.has_canvas(page.width), second.has_canvas(page.width), is_unmoved(first, second, at)

  claim second.canvas == first.canvas

  (scene, longer) = (first.scene(page.width), second.scene(page.width))
  blank_block_has_no_height(pair)
  prove second.blocks[at].frame.height == 0
  prove every id, item in pair.items { item.leaf == pair.longer[new_id(id, at)].leaf }

  prove every id in 0..first.blocks.size { scene.has_block_inside(second.canvas, id) }

  prove every id in 0..second.blocks.size { longer.has_block_inside(first.canvas, id) } by {
    prove id == at or scene.has_block_inside(first.canvas, if id < at { id } else { id - 1 })
  }
}
