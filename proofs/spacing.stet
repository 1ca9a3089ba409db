// Why a spacing that's held back ends up between two of its group's blocks, or nowhere.

part of walk

spec fn is_up_to(a: Mark, b: Mark) -> Bool {
  a.stops < b.stops or (a.stops == b.stops and a.merged <= b.merged)
}

spec fn Visit.is_open_in(self, lane: Int) -> Bool {
  @exit is none and @align is none and @lane == lane
}

// Whether the open blocks started in order, and each spacing that's held is where it should be.
spec fn Walk.has_held(self) -> Bool {
  opaque
  (every lane in 0..@flows.size { @holds_for_group(lane) })
    and (every id in 0..@visits.size { @has_started(id) })
    and every b, inner in @visits {
      every a in 0..b {
        if inner.is_open_in(inner.lane) and @visits[a].is_open_in(inner.lane) {
          is_up_to(@visits[a].start().mark(), inner.start().mark())
        }
      }
    }
}

// A spacing is held for a group that has left its first block. The open blocks that are blank so
// far are just those inside that group. A column is never left by its own flow.
spec fn Walk.holds_for_group(self, lane: Int) -> Bool {
  spacing = @flows.get(lane)?.held?.spacing else return true
  group = @visits.get(spacing.block) else return false
  (group.lane == lane and group.spacing == spacing.size)
    and (group.exit is none or group.align is not none)
    and @visits.get(spacing.block + 1)?.exit is not none
}

spec fn Walk.has_started(self, id: Int) -> Bool {
  visit = @visits.get(id) else return false
  flow = @flows.get(visit.lane) else return false
  is_blank = visit.start().mark() == flow.mark()
  if visit.is_open_in(visit.lane) {
    is_up_to(visit.start().mark(), flow.mark())
      and (visit.sizes.margin.top == 0 or not is_blank)
      and if flow.held?.spacing is some(spacing) { is_blank == (spacing.block < id) }
  }
}

// A spacing that's held is the innermost block's own, or else lies above one that's still blank.
proof fn held_belongs(walk: Walk, id: BlockId) {
  spec visit = walk.visits[id]

  require walk.is_tree(), walk.has_lanes(), walk.has_held(), walk.open.last() == id

  claim id < walk.visits.size and visit.exit is none and visit.lane < walk.flows.size
  claim walk.has_started(id) and walk.holds_for_group(visit.lane)
  claim if walk.flows[visit.lane].held?.spacing is some(spacing) {
    spacing.block == id
      or (spacing.block <= (visit.parent else -1)
        and visit.align is none
        and walk.belongs(spacing, visit.lane, walk.flows[visit.lane].bands.size))
  }

  prove walk.holds_for_group(visit.lane)
  if walk.flows[visit.lane].held?.spacing is some(spacing) and spacing.block != id {
    prove walk.visits[spacing.block].exit is none
    child = walk.open[walk.items[spacing.block].depth + 1]
    prove walk.visits[child].parent == spacing.block and spacing.block + 1 < child <= id
  }
}

proof fn page_holds_nothing(walk: Walk) {
  require walk.is_tree(), walk.has_lanes(), walk.has_held(), walk.open.is_empty()
  claim walk.flows.size > 0 and walk.flows[0].held is none
}

proof fn enter_keeps_held(before: Walk, walk: Walk, item: Item) {
  require before.is_tree(), before.has_lanes(), before.has_held()
  require walk.has_entered(before, item)
  claim walk.has_held()

  if before.open.last() is some(parent) {
    held_belongs(before, parent)
  } else {
    page_holds_nothing(before)
  }
}

proof fn content_keeps_held(before: Walk, walk: Walk, height: Length) {
  require before.is_tree(), before.has_lanes(), before.has_held()
  require walk.has_filled(before, height)
  claim walk.has_held()

  held_belongs(before, before.open[before.open.size - 1])
}

proof fn leave_keeps_held(before: Walk, walk: Walk, id: BlockId) {
  require before.is_tree(), before.has_lanes(), before.has_held()
  require walk.has_left(before, id)
  claim walk.has_held()

  held_belongs(before, id)
  lane_is_free(before, id)
  prove every lane in 0..walk.flows.size { walk.holds_for_group(lane) } by {
    prove before.holds_for_group(lane)
  }

  prove every other in 0..walk.visits.size { walk.has_started(other) } by {
    prove before.has_started(other)
  }
}

spec fn Walk.has_blanks(self) -> Bool {
  opaque
  every id in 0..@visits.size { @has_blank(id) }
}

// A spacing that was held when a blank block was left is the next margin in its gap, once the flow
// has moved on inside its parent. Until then, it's still held.
spec fn Walk.has_blank(self, id: Int) -> Bool {
  opaque
  visit = @visits.get(id) else return false
  some((some(span), _)) = visit.exit else return true
  top = span.spaced_top else return true
  flow = @flows.get(visit.lane) else return false
  parent = visit.parent else return false
  group = @visits.get(parent) else return false
  end = if group.exit is none { flow.mark() } else { group.inner_end.mark() }
  (span.top_edge == visit.inner_end
      and span.bottom_edge == visit.inner_end
      and group.lane == visit.lane)
    and if end != span.top_edge.mark() {
      flow.has_edge_after(span.top_edge, top)
    } else {
      group.exit is not none or flow.held?.spacing.block == parent
    }
}

proof fn enter_keeps_blanks(before: Walk, walk: Walk, item: Item) {
  require before.is_tree(), before.has_lanes(), before.has_held(), before.has_blanks()
  require walk.has_entered(before, item)
  claim walk.has_blanks()

  if before.open.last() is some(parent) {
    held_belongs(before, parent)
  } else {
    page_holds_nothing(before)
  }

  prove every id in 0..before.visits.size { walk.has_blank(id) } by { prove before.has_blank(id) }
}

proof fn content_keeps_blanks(before: Walk, walk: Walk, height: Length) {
  require before.is_tree(), before.has_lanes(), before.has_held(), before.has_blanks()
  require walk.has_filled(before, height)
  claim walk.has_blanks()

  held_belongs(before, before.open[before.open.size - 1])
  prove every id in 0..before.visits.size { walk.has_blank(id) } by { prove before.has_blank(id) }
}

proof fn leave_keeps_blanks(before: Walk, walk: Walk, id: BlockId) {
  require before.is_tree(), before.has_lanes(), before.has_held(), before.has_blanks()
  require walk.has_left(before, id)
  claim walk.has_blanks()

  held_belongs(before, id)
  lane_is_free(before, id)
  prove walk.has_blank(id) by { prove before.is_in_lane(id) }
  prove every other in 0..before.visits.size { walk.has_blank(other) } by {
    if other != id { leave_keeps_blank(before, walk, id, other) }
  }
}

proof fn leave_keeps_blank(before: Walk, walk: Walk, id: BlockId, other: Int) {
  require before.is_tree(), before.has_lanes(), before.has_held(), before.has_blank(other)
  require walk.has_left(before, id), other != id
  claim walk.has_blank(other)

  held_belongs(before, id)
  lane_is_free(before, id)
}

spec fn Walk.has_spacings(self) -> Bool {
  opaque
  (every id in 0..@visits.size { @awaits_spacing(id) }) and every lower in 0..@visits.size {
    every upper in 0..lower { @are_spaced(upper, lower) }
  }
}

// Whether a stacked block has been left, and isn't empty or has a margin above or below.
spec fn Visit.shows(self) -> Bool {
  @exit is some((some(span), _))
    and (span.top_edge != span.bottom_edge or @sizes.margin.top != 0 or @sizes.margin.bottom != 0)
}

// Whether a block's parent's spacing is in the gap below it.
spec fn Walk.has_spacing_below(self, visit: Visit) -> Bool {
  parent = visit.parent else return true
  some((some(span), _)) = visit.exit else return false
  @visits.get(parent) is some(group)
    and @flows.get(visit.lane) is some(flow)
    and holds(flow.margins_at(span.bottom_edge.gap), parent, :spacing, group.spacing)
}

// Until its parent is left, the spacing below a block that shows is in that gap, or is held for it.
spec fn Walk.awaits_spacing(self, id: Int) -> Bool {
  opaque
  visit = @visits.get(id) else return false
  if visit.shows() and visit.parent is some(parent) and @visits.get(parent)?.exit is none {
    @has_spacing_below(visit)
      or (@flows.get(visit.lane) is some(flow)
        and flow.held?.spacing.block == parent
        and visit.exit is some((some(span), _))
        and span.bottom_edge.gap == flow.bands.size)
  }
}

spec fn Walk.are_spaced(self, upper: Int, lower: Int) -> Bool {
  opaque
  first = @visits.get(upper) else return false
  second = @visits.get(lower) else return false
  if first.parent == second.parent and first.shows() and second.shows() {
    @has_spacing_below(first)
  }
}

proof fn enter_keeps_spacings(before: Walk, walk: Walk, item: Item) {
  require before.is_tree(), before.has_lanes(), before.has_held(), before.has_spacings()
  require walk.has_entered(before, item)
  claim walk.has_spacings()

  if before.open.last() is some(parent) {
    held_belongs(before, parent)
  } else {
    page_holds_nothing(before)
  }

  // One block and one pair at a time, since the whole takes a long search.
  prove every id in 0..before.visits.size { walk.awaits_spacing(id) } by {
    prove before.awaits_spacing(id)
  }

  prove every lower in 0..before.visits.size {
    every upper in 0..lower { walk.are_spaced(upper, lower) }
  } by {
    prove before.are_spaced(upper, lower)
  }
}

proof fn content_keeps_spacings(before: Walk, walk: Walk, height: Length) {
  require before.is_tree(), before.has_lanes(), before.has_held(), before.has_spacings()
  require walk.has_filled(before, height)
  claim walk.has_spacings()

  held_belongs(before, before.open[before.open.size - 1])

  // One block and one pair at a time, since the whole takes a long search.
  prove every id in 0..before.visits.size { walk.awaits_spacing(id) } by {
    prove before.awaits_spacing(id)
  }

  prove every lower in 0..before.visits.size {
    every upper in 0..lower { walk.are_spaced(upper, lower) }
  } by {
    prove before.are_spaced(upper, lower)
  }
}

proof fn leave_keeps_spacings(before: Walk, walk: Walk, id: BlockId) {
  require before.is_tree(), before.has_lanes(), before.has_held(), before.has_spacings()
  require walk.has_left(before, id)
  claim walk.has_spacings()

  prove every other in 0..before.visits.size { walk.awaits_spacing(other) } by {
    leave_keeps_awaiting(before, walk, id, other)
  }

  prove every lower in 0..before.visits.size {
    every upper in 0..lower { walk.are_spaced(upper, lower) }
  } by {
    leave_keeps_spaced(before, walk, id, upper, lower)
  }
}

proof fn leave_keeps_awaiting(before: Walk, walk: Walk, id: BlockId, other: Int) {
  require before.is_tree(), before.has_lanes(), before.has_held(), before.awaits_spacing(other)
  require walk.has_left(before, id)
  claim walk.awaits_spacing(other)

  held_belongs(before, id)
  lane_is_free(before, id)
  prove before.is_in_lane(id) and before.is_in_lane(other)
}

proof fn leave_keeps_spaced(before: Walk, walk: Walk, id: BlockId, upper: Int, lower: Int) {
  require before.is_tree(), before.has_lanes(), before.has_held(), walk.has_left(before, id)
  require upper < lower, before.awaits_spacing(upper), before.are_spaced(upper, lower)
  claim walk.are_spaced(upper, lower)

  held_belongs(before, id)
  lane_is_free(before, id)
  prove before.is_in_lane(upper) and before.is_in_lane(lower)
}

// Whether two flows differ only in what they hold.
spec fn has_same_moves(a: Flow, b: Flow) -> Bool {
  a.start == b.start and a.bands == b.bands and a.y == b.y and a.open_gap == b.open_gap
}

// Holding a spacing below a block doesn't change how it was left.
proof fn holding_moves_nothing(
  before: Flow,
  left: Flow,
  flow: Flow,
  id: BlockId,
  visit: Visit,
  span: Span,
) {
  require has_same_moves(left, flow), left.has_left(before, id, visit.sizes, visit.gap_above, span)
  claim flow.has_left(before, id, visit.sizes, visit.gap_above, span)
}
