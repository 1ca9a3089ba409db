// Why a spacing that's held back ends up between two of its group's blocks, or nowhere.

part of walk

spec fn Visit.is_open_in(self, lane: Int) -> Bool { @is_open() and @is_stacked() and @lane == lane }

// Whether the open blocks started in order, and each spacing that's held is where it should be.
spec fn Walk.has_held(self) -> Bool {
  opaque
  (every lane in 0..@flows.size { @is_held_for_group(lane) })
    and (every id in 0..@visits.size { @has_started(id) })
    and every b, inner in @visits {
      every a in 0..b {
        if inner.is_open_in(inner.lane) and @visits[a].is_open_in(inner.lane) {
          @visits[a].gap_above() <= inner.gap_above()
        }
      }
    }
}

// A spacing is held for a group that has left a block that isn't empty. The open blocks that are
// empty so far are just those inside that group. A column is never left by its own flow.
spec fn Walk.is_held_for_group(self, lane: Int) -> Bool {
  spacing = @flows.get(lane)?.held?.spacing else return true
  group = @visits.get(spacing.block) else return false
  (group.lane == lane and group.spacing == spacing.size)
    and (group.is_open() or group.is_column())
    and @visits.get(spacing.block + 1)?.ending() is not none
    and @ends_in(spacing.block, @flows[lane].bands.size)
}

spec fn Walk.has_started(self, id: Int) -> Bool {
  visit = @visits.get(id) else return false
  flow = @flows.get(visit.lane) else return false
  is_empty_so_far = visit.gap_above() == flow.bands.size
  if visit.is_open_in(visit.lane) {
    visit.gap_above() <= flow.bands.size
      and if flow.held is some(held) { is_empty_so_far == (held.spacing.block < id) }
  }
}

// A spacing that's held is the innermost block's own, or else lies above one that's still empty.
proof fn held_belongs(walk: Walk, id: BlockId) {
  spec visit = walk.visits[id]

  require walk.is_tree(), walk.has_lanes(), walk.has_held(), walk.open.last() == id

  claim id < walk.visits.size and visit.is_open() and visit.lane < walk.flows.size
  claim walk.has_started(id) and walk.is_held_for_group(visit.lane)
  claim if walk.flows[visit.lane].held?.spacing is some(spacing) {
    spacing.block == id
      or (spacing.block <= (visit.parent else -1)
        and visit.is_stacked()
        and walk.belongs(spacing, visit.lane, walk.flows[visit.lane].bands.size))
  }

  if walk.flows[visit.lane].held?.spacing is some(spacing) and spacing.block != id {
    prove walk.visits[spacing.block].is_open()
    child = walk.open[walk.items[spacing.block].depth + 1]
    prove walk.visits[child].parent == spacing.block and spacing.block + 1 < child <= id
  }
}

proof fn page_has_none_held(walk: Walk) {
  require walk.is_tree(), walk.has_lanes(), walk.has_held(), walk.open.is_empty()
  claim walk.flows.size > 0 and walk.flows[0].held is none
}

proof fn enter_keeps_held(before: Walk, walk: Walk, item: Item) {
  require before.is_tree(), before.has_lanes(), before.has_held()
  require walk.has_entered(before, item)
  claim walk.has_held()

  entering_keeps_owners(before, walk)
  if before.open.last() is some(parent) { held_belongs(before, parent) }
}

proof fn content_keeps_held(before: Walk, walk: Walk, height: Length) {
  require before.is_tree(), before.has_lanes(), before.has_held()
  require walk.has_filled(before, height)
  claim walk.has_held()

  entering_keeps_owners(before, walk)
}

proof fn leave_keeps_held(before: Walk, walk: Walk, id: BlockId) {
  require before.is_tree(), before.has_lanes(), before.has_held()
  require walk.has_left(before, id)
  claim walk.has_held()

  held_belongs(before, id)
  lane_is_free(before, id)
  visit = walk.visits[id]
  prove if visit.is_nonempty() and visit.parent is some(group) {
    walk.ends_in(group, visit.gap_below())
  }

  prove every lane in 0..walk.flows.size { walk.is_held_for_group(lane) } by {
    prove before.is_held_for_group(lane)
  }
}

spec fn Walk.has_spacings(self) -> Bool {
  opaque
  (every id in 0..@visits.size { @awaits_spacing(id) }) and every lower in 0..@visits.size {
    every upper in 0..lower { @are_spaced(upper, lower) }
  }
}

// Whether a block's parent's spacing is in the gap below it.
spec fn Walk.has_spacing_below(self, visit: Visit) -> Bool {
  parent = visit.parent else return true
  span = visit.span() else return false
  @visits.get(parent) is some(group)
    and @flows.get(visit.lane) is some(flow)
    and includes(flow.margins_at(span.bottom_edge.gap), parent, :spacing, group.spacing)
}

// Until its parent is left, the spacing below a block that isn't empty is in that gap, or is held
// for it.
spec fn Walk.awaits_spacing(self, id: Int) -> Bool {
  opaque
  visit = @visits.get(id) else return false
  if visit.is_nonempty()
      and visit.parent is some(parent)
      and @visits.get(parent)?.ending() is none {
    @has_spacing_below(visit)
      or (@flows.get(visit.lane) is some(flow)
        and flow.held?.spacing.block == parent
        and visit.span() is some(span)
        and span.bottom_edge.gap == flow.bands.size)
  }
}

spec fn Walk.are_spaced(self, upper: Int, lower: Int) -> Bool {
  opaque
  first = @visits.get(upper) else return false
  second = @visits.get(lower) else return false
  if first.parent == second.parent and first.is_nonempty() and second.is_nonempty() {
    @has_spacing_below(first)
  }
}

// A flow that only passes a top edge or content keeps each spacing, or puts it in its gap.
proof fn passing_keeps_spacings(before: Walk, walk: Walk, lane: Int, added: [Margin], gap: Int) {
  spec spacing = walk.joined_since(before, lane)

  require before.is_tree(), before.has_held(), before.has_spacings()
  require before.visits.is_prefix_of(walk.visits)
  require walk.follows(before, lane, spacing, added, gap)
  require walk.flows[lane].carries_held(before.flows[lane])

  // One block and one pair at a time, since the whole takes a long search.
  claim every id in 0..before.visits.size { walk.awaits_spacing(id) } by {
    prove before.awaits_spacing(id) and before.is_held_for_group(lane)
    keeps_spacing_below(before, walk, lane, added, gap, id)
  }

  claim every lower in 0..before.visits.size {
    every upper in 0..lower { walk.are_spaced(upper, lower) }
  } by {
    // The same reason holds for the upper block of a pair.
    prove before.are_spaced(upper, lower)
    keeps_spacing_below(before, walk, lane, added, gap, upper)
  }
}

proof fn keeps_spacing_below(
  before: Walk,
  walk: Walk,
  lane: Int,
  added: [Margin],
  gap: Int,
  id: Int,
) {
  spec visit = before.visits[id]
  spec spacing = walk.joined_since(before, lane)

  require 0 <= id < before.visits.size, before.visits.is_prefix_of(walk.visits)
  require walk.follows(before, lane, spacing, added, gap)

  claim not before.has_spacing_below(visit) or walk.has_spacing_below(visit)
  claim if spacing is some(held) {
    walk.flows[lane].margins_at(before.flows[lane].bands.size).has(held.spacing)
  }

  gains_margins(before.flows[lane], walk.flows[lane], spacing, added, gap)
}

proof fn enter_keeps_spacings(before: Walk, walk: Walk, item: Item) {
  require before.is_tree(), before.has_held(), before.has_spacings(), walk.has_entered(before, item)
  claim walk.has_spacings()

  id = before.visits.size
  visit = walk.visits[id]
  if visit.is_stacked() {
    own = named(id, :top, visit.sizes.margin.top)
    passing_keeps_spacings(before, walk, visit.lane, own, visit.gap_above())
  } else {
    prove every other in 0..id { walk.awaits_spacing(other) }
  }
}

proof fn content_keeps_spacings(before: Walk, walk: Walk, height: Length) {
  require before.is_tree(), before.has_held(), before.has_spacings()
  require walk.has_filled(before, height)
  claim walk.has_spacings()

  passing_keeps_spacings(before, walk, before.lane_of(before.open.last()), [], 0)
}

proof fn leave_keeps_spacings(before: Walk, walk: Walk, id: BlockId) {
  require before.is_tree(), before.has_lanes(), before.has_held(), before.has_spacings()
  require walk.has_left(before, id)
  claim walk.has_spacings()

  prove every other in 0..before.visits.size { walk.awaits_spacing(other) } by {
    leave_keeps_awaiting(before, walk, id, other)
  }

  prove every lower in 0..before.visits.size {
    every upper in 0..lower { walk.are_spaced(upper, lower) }
  } by {
    leave_keeps_spaced(before, walk, id, upper, lower)
  }
}

proof fn leave_keeps_awaiting(before: Walk, walk: Walk, id: BlockId, other: Int) {
  require before.is_tree(), before.has_lanes(), before.has_held(), before.awaits_spacing(other)
  require walk.has_left(before, id)
  claim walk.awaits_spacing(other)

  held_belongs(before, id)
  lane_is_free(before, id)
  prove before.is_in_lane(id) and before.is_in_lane(other)
}

proof fn leave_keeps_spaced(before: Walk, walk: Walk, id: BlockId, upper: Int, lower: Int) {
  require before.is_tree(), before.has_lanes(), before.has_held(), walk.has_left(before, id)
  require upper < lower, before.awaits_spacing(upper), before.are_spaced(upper, lower)
  claim walk.are_spaced(upper, lower)

  held_belongs(before, id)
  lane_is_free(before, id)
  prove before.is_in_lane(upper) and before.is_in_lane(lower)
}

// Whether two flows differ only in the spacing that they hold.
spec fn has_same_moves(a: Flow, b: Flow) -> Bool {
  a.start == b.start and a.bands == b.bands and a.y == b.y and a.open_gap == b.open_gap
}

// Holding a spacing below a block doesn't change how it was left.
proof fn holding_moves_nothing(
  before: Flow,
  left: Flow,
  flow: Flow,
  id: BlockId,
  visit: Visit,
  span: Span,
) {
  require has_same_moves(left, flow),
    left.has_left(before, id, visit.sizes, visit.gap_above(), span)
  claim flow.has_left(before, id, visit.sizes, visit.gap_above(), span)
}
