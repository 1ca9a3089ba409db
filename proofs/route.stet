// Why a route's stretches join up, and why there's none between the columns of a row.

part of page

spec fn Layout.still_to_follow(self, waiting: [(Size, Size)]) -> [Band] {
  (lane, at) = waiting.last() else return []
  @rest_of(lane, at) + @still_to_follow(waiting[..waiting.size - 1])
}

// How many passes it takes to follow a lane from this position on.
spec fn Layout.steps_from(self, lane: Int, at: Int) -> Int {
  claim result > 0
  decreases (@lanes.size - lane, (@lanes.get(lane)?.flow.bands.size else 0) - at)

  if @band_at(Stop { lane, at }) is none { return 1 }
  inside = if @column_at(lane, at) is some(column) and lane < column < @lanes.size {
    @steps_from(column, 0)
  } else {
    0
  }

  1 + inside + @steps_from(lane, at + 1)
}

spec fn Layout.steps_left(self, waiting: [(Size, Size)]) -> Int {
  claim result >= 0

  (lane, at) = waiting.last() else return 0
  @steps_from(lane, at) + @steps_left(waiting[..waiting.size - 1])
}

proof fn paths_join(first: [Band], second: [Band], top: Int, middle: Int, bottom: Int) {
  claim if is_path(first, top, middle) and is_path(second, middle, bottom) {
    is_path(first + second, top, bottom)
  }
}

proof fn routes_join(
  layout: Layout,
  first: [Stretch],
  second: [Stretch],
  top: Int,
  middle: Int,
  bottom: Int,
) {
  require layout.is_route(first, top, middle), layout.is_route(second, middle, bottom)
  claim layout.is_route(first + second, top, bottom)
}

proof fn stays_covered(layout: Layout, first: [Band], second: [Band]) {
  claim every stretch: Stretch {
    every at in stretch.from.gap..=stretch.to.gap {
      if layout.includes(first, stretch, at) or layout.includes(second, stretch, at) {
        layout.includes(first + second, stretch, at)
      }
    }
  }
}

proof fn rest_is_path(layout: Layout, lane: Int, at: Int) {
  spec flow = layout.lanes[lane].flow

  require layout.has_edges(), 0 <= lane < layout.lanes.size, 0 <= at <= flow.bands.size

  claim is_path(layout.rest_of(lane, at), flow.y_at(at), flow.y)

  decreases (layout.lanes.size - lane, flow.bands.size - at)

  if flow.bands.get(at) is some(band) {
    rest = layout.rest_of(lane, at + 1)
    rest_is_path(layout, lane, at + 1)
    if layout.column_at(lane, at) is some(column) {
      rest_is_path(layout, column, 0)
    } else {
      paths_join([band], rest, band.top, band.bottom, flow.y)
    }
  }
}

proof fn has_both_edges(layout: Layout, id: Int) {
  require layout.has_edges(), 0 <= id < layout.links.size

  spec links = layout.links[id]

  claim layout.blocks.get(id)?.frame is some(frame)
    and layout.has_edge(links.lane, links.top, frame.y)
    and layout.has_edge(links.lane, links.bottom, frame.y + frame.height)
}

proof fn has_both_ends(layout: Layout, lane: Int) {
  spec flow = layout.lanes[lane].flow

  require layout.has_edges(), layout.lanes.get(lane)?.fork is not none

  claim flow.bands.size > 0
    and layout.has_edge(lane, Edge { gap: 0, passed: 0 }, flow.start)
    and layout.has_edge(lane, Edge { gap: flow.bands.size - 1, passed: 0 }, flow.y)
}

// A block that starts inside another ends inside it.
internal proof fn is_nested_in(layout: Layout, inner: Int, outer: Int) {
  require layout.has_lanes(), layout.is_within(inner, outer)
  claim inner < layout.blocks.size
  claim every id in inner..layout.blocks.size {
    not layout.is_within(id, inner) or layout.is_within(id, outer)
  }
}

// The column whose lane a block is in is the nearest one around it.
internal proof fn owner_is_nearest(layout: Layout, id: Int) {
  spec owner = layout.owner_of(id)

  require layout.has_lanes(), 0 <= id < layout.blocks.size

  claim owner == -1 or (layout.is_column(owner) and layout.is_within(id, owner))
  claim every column in owner + 1..=id {
    not (layout.is_column(column) and layout.is_within(id, column))
  }

  decreases id

  if layout.blocks[id].parent is some(parent) { owner_is_nearest(layout, parent) }
}

// Whether the way down from `upper` has left this block, with no column so far beside `lower`.
spec fn Layout.has_climbed(self, left: Int, upper: Int, lower: Int) -> Bool {
  opaque
  0 <= left < @blocks.size
    and @is_within(upper, left)
    and @is_before(left, lower)
    and every column in left + 1..@blocks.size { not @divides(column, upper, lower) }
}

proof fn climbs_out(layout: Layout, left: Int, upper: Int, lower: Int, fork: Fork) {
  require layout.has_lanes(), layout.has_climbed(left, upper, lower)
  require layout.lanes.get(layout.links.get(left)?.lane else -1)?.fork == fork,
    layout.is_before(fork.column, lower)
  claim if layout.is_before(fork.row, lower) {
    layout.has_climbed(fork.row, upper, lower)
  } else {
    layout.are_side_by_side(upper, lower)
  }

  owner_is_nearest(layout, left)
  prove layout.has_owner(layout.links[left].lane) and layout.is_in_lane(fork.column)
}

proof fn stops_climbing(layout: Layout, left: Int, upper: Int, lower: Int) {
  require layout.has_lanes(), layout.has_climbed(left, upper, lower)
  require not layout.is_before(layout.owner_of(left), lower)
  claim not layout.are_side_by_side(upper, lower)

  owner_is_nearest(layout, left)
}

proof fn share_a_column(layout: Layout, upper: Int, lower: Int) {
  require layout.has_lanes(), layout.is_before(upper, lower)
  require layout.links.get(upper)?.lane == layout.links.get(lower)?.lane
  claim not layout.are_side_by_side(upper, lower)

  owner_is_nearest(layout, lower)
  stops_climbing(layout, upper, upper, lower)
}
