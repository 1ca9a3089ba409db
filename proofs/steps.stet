// What each step of a walk changes, and why that keeps it valid.

part of walk

// Whether the flows are an earlier walk's, apart from one that has carried on.
spec fn Walk.follows(
  self,
  before: Walk,
  lane: Int,
  spacing: Held?,
  added: [Margin],
  gap: Int,
) -> Bool {
  0 <= lane < before.flows.size
    and @flows.size == before.flows.size
    and @owners == before.owners
    and @flows[lane].extends(before.flows[lane], spacing, added, gap)
    and every other in 0..@flows.size { other == lane or @flows[other] == before.flows[other] }
}

// The spacing that was held in one of an earlier walk's flows, if it has joined its gap since.
spec fn Walk.joined_since(self, before: Walk, lane: Int) -> Held? {
  (try @flows.get(lane)).joined_since(try before.flows.get(lane))
}

// The same, if this block has just been left. Its own spacing is dropped instead.
spec fn Walk.joined_on_leaving(self, before: Walk, visit: Visit) -> Held? {
  (try @flows.get(visit.lane)).joined_on_leaving(
    try before.flows.get(visit.lane),
    visit.gap_above(),
  )
}

// Whether the flows are an earlier walk's, once they've passed the top of its next stacked block.
spec fn Walk.has_passed_top(self, before: Walk, visit: Visit) -> Bool {
  own = named(before.visits.size, :top, visit.sizes.margin.top)
  visit.lane == before.lane_of(visit.parent)
    and @follows(before, visit.lane, @joined_since(before, visit.lane), own, visit.gap_above())
    and @flows[visit.lane].carries_held(before.flows[visit.lane])
    and visit.start()?.mark() == before.flows[visit.lane].mark()
    and @flows[visit.lane].has_just_entered(visit.sizes, visit.gap_above())
}

// Whether a walk is an earlier one that has entered this item.
spec fn Walk.has_entered(self, before: Walk, item: Item) -> Bool {
  id = before.visits.size
  visit = @visits.get(id) else return false
  @page == before.page
    and (@items == before.items + [item] and @visits == before.visits + [visit])
    and (@open.size == before.open.size + 1
      and @open[..before.open.size] == before.open
      and @open.last() == id)
    and (item.depth == before.open.size and item.leaf is none)
    and (visit.name == item.name and visit.align() == item.seat?.align and visit.is_open())
    and visit.parent == before.open.last()
    and is_parent(before.items, id, item.depth, visit.parent)
    and is_seated(before.items, item, visit.parent)
    and (every other: BlockId { other == id or @rows.get(other) == before.rows.get(other) })
    and (if @rows.get(id) is some(row) {
      division = Division {
        styles: item.columns,
        room: visit.sizes.shape().room(),
        x: visit.content_x,
      }

      not item.columns.is_empty()
        and row == Row { slots: row.slots }
        and are_slots(row.slots, division)
    } else {
      item.columns.is_empty()
    })
    and if visit.is_stacked() {
      @has_passed_top(before, visit)
    } else {
      visit.lane == before.flows.size
        and (@flows == before.flows + [Flow.new()] and @owners == before.owners + [id])
    }
}

proof fn enter_keeps_valid(before: Walk, walk: Walk, item: Item) {
  spec visit = walk.visits[before.visits.size]
  spec entered = before.state().enter(item)

  require before.is_valid(), walk.has_entered(before, item)
  require visit.is_opened(item, before.state().next(item)), entered.fits
  require walk.flows[visit.lane].cursor() == entered.cursor

  claim walk.is_ready()

  enter_keeps_tree(before, walk, item)
  enter_keeps_lanes(before, walk, item)
  enter_keeps_rows(before, walk, item)
  enter_keeps_edges(before, walk, item)
  enter_keeps_margins(before, walk, item)
  enter_keeps_held(before, walk, item)
  enter_keeps_empties(before, walk, item)
  enter_keeps_spacings(before, walk, item)
  enter_keeps_exits(before, walk, item)
  enter_keeps_state(before, walk, item, before.state())
  prove walk.items[..before.items.size] == before.items
  prove walk.state() == entered
  prove walk.has_opened_items()
}

proof fn enter_keeps_tree(before: Walk, walk: Walk, item: Item) {
  require before.is_tree(), walk.has_entered(before, item)
  claim walk.is_tree()
}

proof fn enter_keeps_lanes(before: Walk, walk: Walk, item: Item) {
  require before.is_tree(), before.has_lanes(), walk.has_entered(before, item)
  claim walk.has_lanes()

  if before.open.last() is some(parent) { lane_is_free(before, parent) }
}

proof fn enter_keeps_rows(before: Walk, walk: Walk, item: Item) {
  require before.is_tree(), before.has_lanes(), before.has_rows(), walk.has_entered(before, item)
  claim walk.has_rows()

  if before.open.last() is some(parent) { lane_is_free(before, parent) }
  prove every id in 0..before.visits.size { walk.has_row(id) } by { prove before.has_row(id) }
}

proof fn enter_keeps_exits(before: Walk, walk: Walk, item: Item) {
  require before.is_tree(),
    before.has_lanes(),
    before.has_left_items(),
    walk.has_entered(before, item)
  claim walk.has_left_items()

  if before.open.last() is some(parent) { lane_is_free(before, parent) }
  prove every id in 0..before.visits.size { walk.has_left_item(id) } by {
    prove before.has_left_item(id)
  }
}

proof fn enter_keeps_state(before: Walk, walk: Walk, item: Item, state: State) {
  spec visit = walk.visits[before.visits.size]

  require before.is_tree(), before.has_lanes(), before.has_rows(), before.is_at(state)
  require walk.has_entered(before, item), visit.is_opened(item, state.next(item))
  require state.enter(item).fits, walk.flows[visit.lane].cursor() == state.enter(item).cursor

  claim walk.is_at(state.enter(item))

  if before.open.last() is some(parent) {
    lane_is_free(before, parent)
    prove before.has_row(parent)
  }

  prove every depth, id in before.open { walk.is_open_as(id, state.open[depth]) }
}

// Whether a walk is an earlier one whose last block has been given a height.
spec fn Walk.has_filled(self, before: Walk, height: Length) -> Bool {
  lane = before.lane_of(before.open.last())
  before.items.last() is some(item)
    and (item.leaf is none and item.seat is none and item.columns.is_empty())
    and before.open.last() == before.items.size - 1
    and (@page == before.page and @visits == before.visits and @open == before.open)
    and identical(@rows, before.rows)
    and @items == with_height(before.items, height)
    and @follows(before, lane, @joined_since(before, lane), [], 0)
    and @flows[lane].carries_held(before.flows[lane])
    and (height == 0 or before.flows[lane].bands.size < @flows[lane].bands.size)
}

proof fn content_keeps_valid(before: Walk, walk: Walk, height: Length) {
  spec filled = before.state().add_content(height)

  require before.is_ready(), walk.has_filled(before, height), filled.fits
  require walk.flows[walk.lane_of(walk.open.last())].cursor() == filled.cursor

  claim walk.is_ready()

  content_keeps_lanes(before, walk, height)
  content_keeps_exits(before, walk, height)
  content_keeps_state(before, walk, height, before.state())
  content_keeps_edges(before, walk, height)
  content_keeps_margins(before, walk, height)
  content_keeps_held(before, walk, height)
  content_keeps_empties(before, walk, height)
  content_keeps_spacings(before, walk, height)
  prove walk.items[..walk.items.size - 1] == before.items[..walk.items.size - 1]
  prove walk.state() == filled
  prove walk.has_opened_items()
}

proof fn content_keeps_lanes(before: Walk, walk: Walk, height: Length) {
  require before.is_tree(), before.has_lanes(), before.has_rows(), walk.has_filled(before, height)
  claim walk.is_tree() and walk.has_lanes() and walk.has_rows()

  lane_is_free(before, before.open[before.open.size - 1])
  prove every id in 0..before.visits.size { walk.has_row(id) } by { prove before.has_row(id) }
}

proof fn content_keeps_exits(before: Walk, walk: Walk, height: Length) {
  require before.is_tree(),
    before.has_lanes(),
    before.has_left_items(),
    walk.has_filled(before, height)
  claim walk.has_left_items()
}

proof fn content_keeps_state(before: Walk, walk: Walk, height: Length, state: State) {
  require before.is_tree(), before.has_lanes(), before.is_at(state), walk.has_filled(before, height)
  require state.add_content(height).fits
  require walk.flows[walk.lane_of(walk.open.last())].cursor() == state.add_content(height).cursor
  claim walk.is_at(state.add_content(height))

  lane_is_free(before, before.open[before.open.size - 1])
  prove every depth, id in before.open { walk.is_open_as(id, state.open[depth]) }
}

// The spacing that's held once a flow has left this stacked block.
spec fn Walk.held_below(self, before: Walk, visit: Visit) -> Held? {
  flow = try @flows.get(visit.lane)
  if flow.bands.size == visit.gap_above() { return (try before.flows.get(visit.lane)).held }

  group = try visit.parent
  size = (try before.visits.get(group)).spacing
  spacing = Margin { block: group, side: :spacing, size }
  if size == 0 { none } else { Held { spacing, passed: flow.open_gap.margins.size } }
}

// Whether a walk is an earlier one that has left its innermost block.
spec fn Walk.has_left(self, before: Walk, id: BlockId) -> Bool {
  visit = before.visits.get(id) else return false
  left = @visits.get(id) else return false
  Ending { inner_end, end } = left.ending() else return false
  changed = if visit.is_stacked() { id } else { visit.parent else id }
  (@page == before.page and @items == before.items and end == before.visits.size)
    and (before.open.last() == id and @open == before.open[..before.open.size - 1])
    and @visits == before.visits.with_item_at(id, Visit { ..visit, stage: left.stage })
    and (left.start() == visit.start() and left.align() == visit.align())
    and before.flows.get(visit.lane) is some(inside)
    and inner_end.mark() == inside.mark()
    and (every other: BlockId {
      other == changed or @rows.get(other) == before.rows.get(other)
    })
    and @rows.get(changed)?.slots == before.rows.get(changed)?.slots
    and if left.span() is some(known) {
      own = named(id, :bottom, visit.sizes.margin.bottom)
      visit.is_stacked()
        and @follows(
          before,
          visit.lane,
          @joined_on_leaving(before, left),
          own,
          known.bottom_edge.gap,
        )
        and @flows[visit.lane].held == @held_below(before, left)
        and @flows[visit.lane].has_left(
          before.flows[visit.lane],
          id,
          visit.sizes,
          visit.gap_above(),
          known,
        )
        and if @rows.get(id) is some(row) {
          before.rows.get(id)?.are_columns_empty == row.are_columns_empty
            and row.is_in(@flows[visit.lane], visit.sizes, known)
        }
    } else {
      visit.is_column()
        and (@flows == before.flows and @owners == before.owners and visit.lane < @flows.size)
        and before.rows.get(changed) is some(earlier)
        and @rows.get(changed) is some(row)
        and row.band == earlier.band
        and row.tally() == earlier.tally().add(visit.sizes.shape(), @flows[visit.lane].cursor())
        and if row.are_columns_empty {
          earlier.are_columns_empty
            and @flows[visit.lane].bands.is_empty()
            and visit.sizes.top_inset() + visit.sizes.bottom_inset() == 0
        }
    }
}

// Whether a block that isn't a column was left as the state says, and within the limit.
spec fn Walk.has_left_as(self, id: BlockId, state: State) -> Bool {
  visit = @visits.get(id) else return false
  span = visit.span() else return true
  state.leave().fits
    and is_like(span, state.exit())
    and @flows.get(visit.lane) is some(flow)
    and flow.cursor() == state.exit().cursor
}

proof fn leave_keeps_valid(before: Walk, walk: Walk, id: BlockId) {
  require before.is_valid(), walk.has_left(before, id), walk.has_left_as(id, before.state())
  claim walk.is_valid()

  is_at_parent(before, id)
  leave_keeps_lanes(before, walk, id)
  leave_keeps_rows(before, walk, id)
  leave_keeps_edges(before, walk, id)
  leave_keeps_margins(before, walk, id)
  leave_keeps_held(before, walk, id)
  leave_keeps_empties(before, walk, id)
  leave_keeps_spacings(before, walk, id)
  leave_keeps_exits(before, walk, id)
  leave_keeps_state(before, walk, id, before.state())
  prove walk.has_opened_items()
}

proof fn leave_keeps_lanes(before: Walk, walk: Walk, id: BlockId) {
  require before.is_tree(), before.has_lanes(), walk.has_left(before, id)
  claim walk.is_tree() and walk.has_lanes()
}

proof fn leave_keeps_rows(before: Walk, walk: Walk, id: BlockId) {
  require before.is_tree(), before.has_lanes(), before.has_rows(), walk.has_left(before, id)
  claim walk.has_rows()

  lane_is_free(before, id)
  prove before.has_row(id)
  prove every other in 0..before.visits.size { walk.has_row(other) } by {
    prove before.has_row(other)
  }
}

proof fn leave_keeps_exits(before: Walk, walk: Walk, id: BlockId) {
  require before.is_tree(), before.has_lanes(), before.has_left_items(), walk.has_left(before, id)
  require walk.is_exit(walk.visits[id], before.state().exit())
  require walk.visits[id].ending()?.inner_end.mark() == before.state().cursor.mark()
  claim walk.has_left_items()

  lane_is_free(before, id)
  prove every other in 0..before.visits.size { walk.has_left_item(other) } by {
    prove before.has_left_item(other)
  }
}

proof fn leave_keeps_state(before: Walk, walk: Walk, id: BlockId, state: State) {
  require before.is_tree(), before.has_lanes(), before.has_rows(), before.is_at(state)
  require walk.has_left(before, id), walk.has_left_as(id, state)
  claim walk.is_at(state.leave())

  lane_is_free(before, id)
  prove before.is_open_as(id, state.open[state.open.size - 1])
  prove before.visits[id].parent == walk.open.last()
  if walk.open.last() is some(parent) { prove before.has_row(parent) }
  prove every depth, outer in walk.open { walk.is_open_as(outer, state.open[depth]) } by {
    prove before.is_open_as(outer, state.open[depth])
  }
}
