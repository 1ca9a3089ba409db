// Which lane each of the walk's blocks is in, and what it knows about its rows.

part of walk

// The lane of a block, and so of the stacked blocks that are directly inside it.
spec fn Walk.lane_of(self, block: BlockId?) -> Int {
  if block is some(id) and id < @visits.size { @visits[id].lane } else { 0 }
}

spec fn Walk.has_lanes(self) -> Bool {
  opaque
  @owners.size == @flows.size
    and @owners.first() == -1
    and (every flow in @flows { flow.start == 0 })
    and (every lane in 1..@owners.size {
      @visits.get(@owners[lane]) is some(column) and column.is_column() and column.lane == lane
    })
    and (every later in 0..@owners.size {
      every lane in 0..later { @owners[lane] < @owners[later] }
    })
    and (every id in 0..@visits.size { @is_in_lane(id) })
    and every inner in 0..@visits.size {
      every outer in 0..inner { @waits_for(outer, inner) }
    }
}

// A column owns its lane, and any other block is in its parent's. Nothing in a column is left open
// after it.
spec fn Walk.is_in_lane(self, id: Int) -> Bool {
  visit = @visits.get(id) else return false
  owner = @owners.get(visit.lane) else return false
  (if visit.is_stacked() {
    owner < id and visit.lane == @lane_of(visit.parent)
  } else {
    owner == id and visit.lane > @lane_of(visit.parent)
  }) and (visit.is_left() or @visits.get(owner)?.ending() is none)
}

// No block that's open inside a row is in the row's own lane.
spec fn Walk.waits_for(self, outer: Int, inner: Int) -> Bool {
  require 0 <= outer < inner < @visits.size

  is_row = @items.get(outer) is some(item) and not item.columns.is_empty()
  if @visits[outer].is_open() and @visits[inner].is_open() {
    @visits[outer].lane + (if is_row { 1 } else { 0 }) <= @visits[inner].lane
  }
}

spec fn Walk.has_rows(self) -> Bool {
  opaque
  (every id, _ in @rows { id < @visits.size }) and every id in 0..@visits.size { @has_row(id) }
}

// A row's flow stays as it was until the row is left, and if it says that its columns are empty,
// they are.
spec fn Walk.has_row(self, id: Int) -> Bool {
  opaque
  visit = @visits.get(id) else return false
  item = @items.get(id) else return false
  flow = @flows.get(visit.lane) else return false
  key = BlockId.of(id) else return false
  if visit.is_column() {
    return not @rows.has(key)
      and visit.parent is some(parent)
      and @rows.get(parent) is some(row)
      and if row.are_columns_empty and visit.is_left() {
        flow.bands.is_empty() and visit.sizes.top_inset() + visit.sizes.bottom_inset() == 0
      }
  }

  row = @rows.get(key) else return item.columns.is_empty()
  division = Division { styles: item.columns, room: visit.sizes.shape().room(), x: visit.content_x }
  not item.columns.is_empty()
    and are_slots(row.slots, division)
    and if visit.span() is some(span) {
      row.is_in(flow, visit.sizes, span)
    } else {
      row.band is none and flow.has_just_entered(visit.sizes, visit.gap_above())
    }
}

// The innermost block's lane belongs to no column that has been left, and no other row waits in it.
proof fn lane_is_free(walk: Walk, id: BlockId) {
  require walk.is_tree(), walk.has_lanes(), walk.open.last() == id
  claim id < walk.visits.size and walk.visits[id].is_open()
  claim every other, visit in walk.visits {
    if visit.is_open() {
      other <= id and visit.parent == walk.open.get(walk.items[other].depth - 1)
    }
  }

  claim every other, visit in walk.visits {
    if visit.lane == walk.visits[id].lane {
      if visit.is_open() {
        other == id or walk.items[other].columns.is_empty()
      } else {
        visit.is_stacked()
      }
    }
  }
}
