// What claims say about a finished layout. This is a part of page.stet, so that it can read a
// Layout's private fields.

part of page

// The outline that was laid out, with each leaf's height.
internal spec fn Layout.document(self) -> [Item] { @items }

internal spec fn Layout.is_made_of(self, links: [Links], flow: Flow) -> Bool {
  @links == links and @lane(0).flow == flow
}

internal spec fn Layout.foot(self) -> Int { @lane(0).flow.y }

// Whether `lower` comes after the end of `upper`.
internal spec fn Layout.is_before(self, upper: Int, lower: Int) -> Bool {
  @links.get(upper) is some(links) and links.end <= lower
}

// Whether the edges of every block's frame are where its links say.
internal spec fn Layout.has_edges(self) -> Bool {
  opaque
  @links.size == @blocks.size
    and every id, block in @blocks { is_linked(@lane(0).flow, block, @links[id]) }
}

internal spec fn Layout.has_band(self, band: Band) -> Bool { @lane(0).flow.bands.has(band) }

internal spec fn Layout.position_of(self, band: Band) -> Int {
  @lane(0).flow.bands.find(band) else -1
}

internal spec fn Layout.margins_at(self, gap: Int) -> [Margin] { @lane(0).flow.margins_at(gap) }

// Whether the bands include all that lies between two edges, of the page's band at this position.
spec fn Layout.includes(self, bands: [Band], at: Int, from: Edge, to: Edge) -> Bool {
  opaque
  whole = @lane(0).flow.bands.get(at) else return false
  :margins(gap) = whole.cause else return bands.has(whole)
  start = if at == from.gap { from.passed } else { 0 }
  end = if at == to.gap { to.passed } else { gap.margins.size }
  start == end or any band in bands {
    band.cause is :margins(part) | :rest_of_gap(part, _) and part.margins == gap.margins[..end]
  }
}

// The position of the gap that a block's top or bottom margin is in.
internal spec fn Layout.gap_of(self, block: Int, side: Side) -> Int {
  links = @links.get(block) else return -1
  if side is :top { links.top.gap } else { links.bottom.gap }
}

// Whether each gap has the margins of the blocks whose edges are in it, and no others.
internal spec fn Layout.has_margins(self) -> Bool {
  opaque
  (every at in 0..=@lane(0).flow.bands.size {
    every margin in @lane(0).flow.margins_at(at) {
      is_margin_of(@blocks, margin) and @gap_of(margin.block, margin.side) == at
    }
  })
    and every id, block in @blocks {
      holds(@lane(0).flow.margins_at(@gap_of(id, :top)), id, :top, block.margin.top)
        and holds(@lane(0).flow.margins_at(@gap_of(id, :bottom)), id, :bottom, block.margin.bottom)
    }
}

pub spec fn is_margin_of(blocks: [Placed], margin: Margin) -> Bool {
  blocks.get(margin.block) is some(block)
    and margin.size == if margin.side is :top { block.margin.top } else { block.margin.bottom }
}

// Whether someone who reads the document meets the first edge before the second.
internal spec fn Layout.comes_before(self, a: Int, a_side: Side, b: Int, b_side: Side) -> Bool {
  match (a_side, b_side) {
    (:top, :top) => a < b
    (:top, :bottom) => not @is_before(b, a)
    (:bottom, :top) => @is_before(a, b)
    (:bottom, :bottom) => @is_before(a, b) or (b < a and not @is_before(b, a))
  }
}

// Whether padding, a border or a leaf's content is just inside one of a block's edges.
internal spec fn Layout.is_closed(self, id: Int, side: Side) -> Bool {
  block = @blocks.get(id) else return false
  match side {
    :top => block.border.top > 0 or block.padding.top > 0 or (@items.get(id)?.leaf else 0) > 0
    :bottom => block.border.bottom > 0 or block.padding.bottom > 0
  }
}

// Whether the gaps are in document order, and a new one starts at each edge that's closed.
internal spec fn Layout.is_in_order(self) -> Bool {
  opaque
  every a in 0..@blocks.size {
    @links.get(a) is some(links) and a < links.end and every b in 0..@blocks.size {
      @is_ordered(a, :top, b, :top)
        and @is_ordered(a, :top, b, :bottom)
        and @is_ordered(a, :bottom, b, :top)
        and @is_ordered(a, :bottom, b, :bottom)
    }
  }
}

internal spec fn Layout.is_ordered(self, a: Int, a_side: Side, b: Int, b_side: Side) -> Bool {
  is_apart =
    (a_side is :top and @is_closed(a, :top)) or (b_side is :bottom and @is_closed(b, :bottom))
  if @comes_before(a, a_side, b, b_side) {
    @gap_of(a, a_side) + (if is_apart { 1 } else { 0 }) <= @gap_of(b, b_side)
  }
}

pub spec fn is_linked(flow: Flow, block: Placed, links: Links) -> Bool {
  flow.has_edge(links.top, block.frame.y)
    and flow.has_edge(links.bottom, block.frame.y + block.frame.height)
}

// Whether every block is where exact/document.stet says that it should be.
internal spec fn Layout.is_exact(self, page: Space) -> Bool {
  opaque

  claim if result { @blocks.size == @items.size }

  @height == max(foot_of(@items, page.room()).y(), 0)
    and @height == max(@lane(0).flow.y, 0)
    and is_nested(@items)
    and @blocks.size == @items.size
    and @links.size == @items.size
    and every id in 0..@items.size { is_placed(@blocks[id], @links[id], @items, id, page) }
}

pub spec fn is_placed(block: Placed, links: Links, items: [Item], id: Int, page: Space) -> Bool {
  0 <= id < items.size
    and block.name == items[id].name
    and is_parent(items, id, items[id].depth, block.parent)
    and links.end == end_of(items, id + 1, items[id].depth)
    and lies_at(block, spot_of(items, id, page.room()))
    and links.top.gap == opened(items, id, page.room()).start
    and links.bottom.gap == exit_of(items, id, page.room()).cursor.stops.size
}

pub spec fn lies_at(block: Placed, spot: Spot) -> Bool {
  Placed { frame, content, margin, border, padding, .. } = block
  shape = spot.shape
  margin.around() == shape.margin
    and around(border) == shape.border
    and around(padding) == shape.padding
    and content.x == spot.x
    and content.y == spot.top + shape.above()
    and content.width == shape.width
    and content.height == spot.height
    and frame.x == spot.x - shape.before()
    and frame.y == spot.top
    and frame.width == shape.before() + shape.width + shape.after()
    and frame.height == shape.above() + spot.height + shape.below()
}
