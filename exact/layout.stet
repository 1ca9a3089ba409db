// What claims say about a finished layout. This is a part of page.stet, so that it can read a
// Layout's private fields.

part of page

// The outline that was laid out, with each leaf's height.
internal spec fn Layout.document(self) -> [Item] { @items }

internal spec fn Layout.is_made_of(
  self,
  links: [Links],
  lanes: [Lane],
  tallest: Map<(Size, Size), Size>,
) -> Bool {
  @links == links and @lanes == lanes and identical(@tallest, tallest)
}

internal spec fn Layout.foot(self) -> Int { @lanes.first()?.flow.y else 0 }

internal spec fn Layout.scene(self, width: Int) -> Scene {
  Scene { width, height: @height, blocks: @blocks, measured: @items.map(item => item.leaf else 0) }
}

// Whether the canvas is the smallest that holds a page this wide, and all that's on it.
internal spec fn Layout.has_canvas(self, width: Int) -> Bool {
  opaque
  @scene(width).just_fits(@canvas, @blocks.size)
}

// Whether `lower` comes after the end of `upper`.
internal spec fn Layout.is_before(self, upper: Int, lower: Int) -> Bool {
  @links.get(upper) is some(links) and links.end <= lower
}

// Whether the edges of every block's frame are where its links say, and the lanes join up.
internal spec fn Layout.has_edges(self) -> Bool {
  opaque
  @links.size == @blocks.size
    and @lanes.first()?.flow.start == 0
    and (every id, block in @blocks { is_linked(@lanes, block, @links[id]) })
    and (every lane in @lanes { is_forked(@lanes, @blocks, @links, lane) })
    and every key, column in @tallest { is_followed(@lanes, key.0, key.1, column) }
}

pub spec fn is_linked(lanes: [Lane], block: Placed, links: Links) -> Bool {
  lanes.get(links.lane) is some(lane)
    and lane.flow.has_edge(links.top, block.frame.y)
    and lane.flow.has_edge(links.bottom, block.frame.y + block.frame.height)
}

// Whether a column's lane starts and ends where its row's band does, or where an empty row lies.
pub spec fn is_forked(lanes: [Lane], blocks: [Placed], links: [Links], lane: Lane) -> Bool {
  fork = lane.fork else return true
  row = links.get(fork.row) else return false
  lane.flow.has_ends()
    and if fork.band is some(at) {
      lanes.get(row.lane) is some(outer) and outer.flow.has_row_at(at, lane.flow.start, lane.flow.y)
    } else {
      blocks.get(fork.row)?.frame is some(frame)
        and (frame.height == 0 and frame.y == lane.flow.start and frame.y == lane.flow.y)
    }
}

// Whether a column's lane can take the place of one band of another.
pub spec fn is_followed(lanes: [Lane], lane: Int, at: Int, column: Int) -> Bool {
  0 <= lane < column < lanes.size
    and lanes[lane].flow.has_row_at(at, lanes[column].flow.start, lanes[column].flow.y)
}

// A band's lane, and its position there.
pub spec data Stop { lane: Int, at: Int }

internal spec fn Layout.band_at(self, stop: Stop) -> Band? {
  (try @lanes.get(stop.lane)).flow.bands.get(stop.at)
}

internal spec fn Layout.has_band(self, band: Band) -> Bool {
  any lane in @lanes { lane.flow.bands.has(band) }
}

internal spec fn Layout.stop_of(self, band: Band) -> Stop {
  claim if @has_band(band) { @band_at(result) == band }

  lane = @lanes.find_where(each => each.flow.bands.has(band)) else return Stop { lane: -1, at: -1 }
  Stop { lane, at: @lanes[lane].flow.bands.find(band) else -1 }
}

internal spec fn Layout.margins_at(self, gap: Stop) -> [Margin] {
  if @lanes.get(gap.lane) is some(lane) { lane.flow.margins_at(gap.at) } else { [] }
}

// The lane that takes the place of a band, if that stands for a row's columns.
spec fn Layout.column_at(self, lane: Int, at: Int) -> Size? {
  @tallest.get((try Size.of(lane), try Size.of(at)))
}

// The bands that explain a lane from this position on, through the tallest column of each row.
spec fn Layout.rest_of(self, lane: Int, at: Int) -> [Band] {
  decreases (@lanes.size - lane, (@lanes.get(lane)?.flow.bands.size else 0) - at)

  band = @band_at(Stop { lane, at }) else return []
  own: [Band] = if @column_at(lane, at) is some(column) and lane < column < @lanes.size {
    @rest_of(column, 0)
  } else if band.cause is :margins(gap) and gap.margins.is_empty() {
    []
  } else {
    [band]
  }

  own + @rest_of(lane, at + 1)
}

// Whether the bands include all that a stretch has of its lane's band at this position.
spec fn Layout.includes(self, bands: [Band], stretch: Stretch, at: Int) -> Bool {
  opaque
  Stretch { lane, from, to } = stretch
  if @column_at(lane, at) is some(column) {
    return every band in @rest_of(column, 0) { bands.has(band) }
  }

  whole = @band_at(Stop { lane, at }) else return false
  :margins(gap) = whole.cause else return bands.has(whole)
  start = if at == from.gap { from.passed } else { 0 }
  end = if at == to.gap { to.passed } else { gap.margins.size }
  start == end or any band in bands {
    band.cause is :margins(part) | :rest_of_gap(part, _)
      and part.margins == gap.margins.first_items(end)
  }
}

spec fn Layout.covers(self, bands: [Band], stretch: Stretch) -> Bool {
  every at in stretch.from.gap..=stretch.to.gap { @includes(bands, stretch, at) }
}

// Where an edge is.
spec fn Layout.y_of(self, lane: Int, edge: Edge) -> Int {
  opaque
  flow = @lanes.get(lane)?.flow else return 0
  flow.y_at(edge.gap) + merged_size(flow.margins_at(edge.gap).first_items(edge.passed))
}

spec fn Layout.has_edge(self, lane: Int, edge: Edge, y: Int) -> Bool {
  @lanes.get(lane) is some(found) and found.flow.has_edge(edge, y) and @y_of(lane, edge) == y
}

spec fn Layout.top_of(self, stretch: Stretch) -> Int { @y_of(stretch.lane, stretch.from) }
spec fn Layout.bottom_of(self, stretch: Stretch) -> Int { @y_of(stretch.lane, stretch.to) }

spec fn Layout.has_stretch(self, stretch: Stretch) -> Bool {
  @has_edge(stretch.lane, stretch.from, @top_of(stretch))
    and @has_edge(stretch.lane, stretch.to, @bottom_of(stretch))
}

// Whether the stretches lead from `top` to `bottom`.
spec fn Layout.is_route(self, route: [Stretch], top: Int, bottom: Int) -> Bool {
  (every at, stretch in route {
    @has_stretch(stretch) and @top_of(stretch) == @reached(route, at, top)
  }) and @reached(route, route.size, top) == bottom
}

// Where the first `count` stretches end.
spec fn Layout.reached(self, route: [Stretch], count: Int, top: Int) -> Int {
  if 0 < count <= route.size { @bottom_of(route[count - 1]) } else { top }
}

// The gap that a block's top or bottom margin is in.
internal spec fn Layout.gap_of(self, block: Int, side: Side) -> Stop {
  links = @links.get(block) else return Stop { lane: -1, at: -1 }
  Stop { lane: links.lane, at: if side is :top { links.top.gap } else { links.bottom.gap } }
}

// Whether each gap has the margins of the blocks whose edges are in it, and no others.
internal spec fn Layout.has_margins(self) -> Bool {
  opaque
  (every number, lane in @lanes {
    every at in 0..=lane.flow.bands.size {
      every margin in lane.flow.margins_at(at) { @has_margin(margin, Stop { lane: number, at }) }
    }
  }) and every id in 0..@blocks.size { @includes_margins(id) }
}

internal spec fn Layout.has_margin(self, margin: Margin, gap: Stop) -> Bool {
  @is_real(margin) and @has_place(@place_of(margin, gap), gap)
}

// A block's top or bottom edge.
pub spec data Place { block: Int, side: Side }

internal spec fn Layout.has_place(self, place: Place, gap: Stop) -> Bool {
  0 <= place.block < @blocks.size and @gap_of(place.block, place.side) == gap
}

// Where one of a gap's margins is in the document. A spacing is above one of its group's blocks.
internal spec fn Layout.place_of(self, margin: Margin, gap: Stop) -> Place {
  match margin.side {
    :top => Place { block: margin.block, side: :top }
    :bottom => Place { block: margin.block, side: :bottom }
    :spacing => Place { block: @last_spaced(margin.block, gap, @blocks.size), side: :top }
  }
}

// Whether a block is stacked directly inside `group` and starts in this gap, where an earlier one
// of the group's ends, and neither is empty.
internal spec fn Layout.is_spaced(self, id: Int, group: Int, gap: Stop) -> Bool {
  @is_nonempty_in(id, group) and @gap_of(id, :top) == gap and @ends_in(group, gap)
}

internal spec fn Layout.ends_in(self, group: Int, gap: Stop) -> Bool {
  opaque
  any upper in 0..@blocks.size {
    @is_nonempty_in(upper, group) and @gap_of(upper, :bottom) == gap
  }
}

internal spec fn Layout.is_nonempty_in(self, id: Int, group: Int) -> Bool {
  @blocks.get(id)?.parent == group and not @is_column(id) and @is_nonempty(id)
}

// The last such block before `end`, or else -1.
spec fn Layout.last_spaced(self, group: Int, gap: Stop, end: Int) -> Int {
  claim result == -1 or @is_spaced(result, group, gap)
  claim result >= 0 or every id in 0..end { not @is_spaced(id, group, gap) }

  if end <= 0 { return -1 }
  if @is_spaced(end - 1, group, gap) { end - 1 } else { @last_spaced(group, gap, end - 1) }
}

internal spec fn Layout.includes_margins(self, id: BlockId) -> Bool {
  @blocks.get(id) is some(block)
    and includes(@margins_at(@gap_of(id, :top)), id, :top, block.margin.top)
    and includes(@margins_at(@gap_of(id, :bottom)), id, :bottom, block.margin.bottom)
}

// Whether each block that isn't empty has its parent's spacing in the gap below it, if a later one
// in that parent isn't empty either.
internal spec fn Layout.has_spacings(self) -> Bool {
  opaque
  every lower in 0..@blocks.size {
    every upper in 0..lower { @are_spaced(upper, lower) }
  }
}

internal spec fn Layout.are_spaced(self, upper: Int, lower: Int) -> Bool {
  first = @blocks.get(upper) else return false
  second = @blocks.get(lower) else return false
  group = first.parent else return true
  if second.parent == group
      and not @is_column(upper)
      and (first.frame.height > 0 or @is_nonempty(upper))
      and (second.frame.height > 0 or @is_nonempty(lower)) {
    @items.get(group) is some(item)
      and includes(@margins_at(@gap_of(upper, :bottom)), group, :spacing, item.style.spacing)
  }
}

// Whether a margin has the size that its block has for it.
internal spec fn Layout.is_real(self, margin: Margin) -> Bool {
  @blocks.get(margin.block) is some(block) and match margin.side {
    :top => margin.size == block.margin.top
    :bottom => margin.size == block.margin.bottom
    :spacing => @items.get(margin.block) is some(item) and margin.size == item.style.spacing
  }
}

// Whether someone who reads the document meets the first edge before the second.
internal spec fn Layout.comes_before(self, a: Int, a_side: Side, b: Int, b_side: Side) -> Bool {
  match (a_side, b_side) {
    (:top, :top) => a < b
    (:top, :bottom) => not @is_before(b, a)
    (:bottom, :top) => @is_before(a, b)
    (:bottom, :bottom) => @is_before(a, b) or (b < a and not @is_before(b, a))
  }
}

// Whether padding, a border or a leaf's content is just inside one of a block's edges.
internal spec fn Layout.is_closed(self, id: Int, side: Side) -> Bool {
  block = @blocks.get(id) else return false
  match side {
    :top => block.border.top > 0 or block.padding.top > 0 or (@items.get(id)?.leaf else 0) > 0
    :bottom => block.border.bottom > 0 or block.padding.bottom > 0
  }
}

// Whether each lane's gaps are in document order, and a new one starts at each edge that's closed.
internal spec fn Layout.is_in_order(self) -> Bool {
  opaque
  every a in 0..@blocks.size {
    @links.get(a) is some(links)
      and a < links.end
      and every b in 0..@blocks.size { @are_ordered(a, b) }
  }
}

internal spec fn Layout.are_ordered(self, a: Int, b: Int) -> Bool {
  @is_ordered(a, :top, b, :top)
    and @is_ordered(a, :top, b, :bottom)
    and @is_ordered(a, :bottom, b, :top)
    and @is_ordered(a, :bottom, b, :bottom)
}

internal spec fn Layout.is_ordered(self, a: Int, a_side: Side, b: Int, b_side: Side) -> Bool {
  is_apart =
    (a_side is :top and @is_closed(a, :top)) or (b_side is :bottom and @is_closed(b, :bottom))
  (first, second) = (@gap_of(a, a_side), @gap_of(b, b_side))
  if first.lane == second.lane and @comes_before(a, a_side, b, b_side) {
    first.at + (if is_apart { 1 } else { 0 }) <= second.at
  }
}

// Whether each block is in the lane of the nearest column around it, or else in the page's.
internal spec fn Layout.has_lanes(self) -> Bool {
  opaque
  @links.size == @blocks.size
    and @items.size == @blocks.size
    and is_nested(@items)
    and (every id in 0..@blocks.size { @is_in_tree(id) })
    and @lanes.size > 0
    and (every number in 0..@lanes.size { @has_owner(number) })
    and every id in 0..@blocks.size { @is_in_lane(id) }
}

internal spec fn Layout.is_in_tree(self, id: Int) -> Bool {
  item = @items.get(id) else return false
  @blocks.get(id) is some(block)
    and is_parent(@items, id, item.depth, block.parent)
    and is_seated(@items, item, block.parent)
    and @links.get(id)?.end == end_of(@items, id + 1, item.depth)
}

// Whether a block is `outer`, or is inside it.
internal spec fn Layout.is_within(self, id: Int, outer: Int) -> Bool {
  @links.get(outer) is some(links) and outer <= id < links.end
}

// Whether `upper` is in a column, and `lower` is in a later one of the same row.
internal spec fn Layout.are_side_by_side(self, upper: Int, lower: Int) -> Bool {
  any column in 0..@blocks.size { @divides(column, upper, lower) }
}

internal spec fn Layout.divides(self, column: Int, upper: Int, lower: Int) -> Bool {
  @is_column(column)
    and @is_within(upper, column)
    and @is_before(column, lower)
    and @is_within(lower, @blocks.get(column)?.parent else -1)
}

// The column whose lane a block is in, or else -1.
internal spec fn Layout.owner_of(self, id: Int) -> Int {
  @lanes.get(@links.get(id)?.lane else -1)?.fork?.column else -1
}

internal spec fn Layout.has_owner(self, lane: Int) -> Bool {
  fork = @lanes.get(lane)?.fork else return lane == 0
  lane > 0 and @is_column(fork.column) and @links.get(fork.column)?.lane == lane
}

internal spec fn Layout.is_column(self, id: Int) -> Bool { @items.get(id)?.seat is not none }

// Whether a block is known not to be empty. A stacked one's top and bottom margins are then in
// different gaps. A column's always are, so it's judged by its padding and borders.
internal spec fn Layout.is_nonempty(self, id: Int) -> Bool {
  if @is_column(id) { return @is_closed(id, :top) or @is_closed(id, :bottom) }
  @gap_of(id, :top).at < @gap_of(id, :bottom).at
}

// A column's margins have its lane's first and last gaps to themselves. And a row's margins are in
// different gaps, unless its columns are all empty.
internal spec fn Layout.is_in_lane(self, id: Int) -> Bool {
  block = @blocks.get(id) else return false
  links = @links.get(id) else return false
  lane = @lanes.get(links.lane) else return false
  is_column = @is_column(id)
  (is_column or links.lane == (@links.get(block.parent else -1)?.lane else 0))
    and if lane.fork is some(fork) {
      @links.get(fork.row) is some(row)
        and @links.get(fork.column) is some(column)
        and not @is_column(fork.row)
        and (not @is_nonempty(id) or row.top.gap < row.bottom.gap)
        and if is_column {
          fork.column == id and block.parent == fork.row and links.top.gap < links.bottom.gap
        } else {
          column.top.gap < links.top.gap and links.bottom.gap < column.bottom.gap
        }
    } else {
      not is_column
    }
}

// Whether every block is where exact/document.stet says that it should be.
internal spec fn Layout.is_exact(self, page: Space) -> Bool {
  opaque

  claim if result { @blocks.size == @items.size }

  @height == max(foot_of(@items, page.room()).y(), 0)
    and @height == max(@foot(), 0)
    and is_nested(@items)
    and @blocks.size == @items.size
    and @links.size == @items.size
    and every id in 0..@items.size { is_placed(@blocks[id], @links[id], @lanes, @items, id, page) }
}

pub spec fn is_placed(
  block: Placed,
  links: Links,
  lanes: [Lane],
  items: [Item],
  id: Int,
  page: Space,
) -> Bool {
  0 <= id < items.size
    and block.name == items[id].name
    and is_parent(items, id, items[id].depth, block.parent)
    and links.end == end_of(items, id + 1, items[id].depth)
    and lies_at(block, spot_of(items, id, page.room()))
    and lanes.get(links.lane) is some(lane)
    and if items[id].seat is none {
      links.top.gap == lane.skipped + opened(items, id, page.room()).start
        and links.bottom.gap == lane.skipped + exit_of(items, id, page.room()).cursor.stops.size
    }
}

pub spec fn lies_at(block: Placed, spot: Spot) -> Bool {
  Placed { frame, content, margin, border, padding, .. } = block
  shape = spot.shape
  margin.around() == shape.margin
    and around(border) == shape.border
    and around(padding) == shape.padding
    and content.x == spot.x
    and content.y == spot.top + shape.above()
    and content.width == shape.width
    and content.height == spot.height
    and frame.x == spot.x - shape.before()
    and frame.y == spot.top
    and frame.width == shape.before() + shape.width + shape.after()
    and frame.height == shape.above() + spot.height + shape.below()
}
