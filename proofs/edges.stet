// Where the walk's stacked blocks are among the bands of their lanes. Rules 2 and 4 rest on this.
// A column's own edges are in no flow until the walk is over.

part of walk

spec fn Walk.has_edges(self) -> Bool {
  opaque
  (every id in 0..@visits.size { @is_in_its_flow(id) }) and every a in 0..@visits.size {
    every b in 0..@visits.size { @are_in_order(a, b) }
  }
}

spec fn Walk.is_in_its_flow(self, id: Int) -> Bool {
  visit = @visits.get(id) else return false
  flow = @flows.get(visit.lane) else return false
  visit.is_column() or (is_in_flow(visit, flow) and @first_inside(id) <= flow.bands.size)
}

spec fn is_in_flow(visit: Visit, flow: Flow) -> Bool {
  flow.is_gap(visit.gap_above())
    and (visit.sizes.top_inset() == 0 or visit.gap_above() < flow.bands.size)
    and if visit.span() is some(span) {
      flow.has_span(span, visit.sizes, visit.gap_above())
        and span.bottom_edge.gap <= flow.bands.size
    }
}

// The first gap that a margin inside this block could be in.
spec fn Walk.first_inside(self, id: Int) -> Int {
  visit = @visits.get(id) else return 0
  is_closed = visit.sizes.top_inset() > 0 or (@items.get(id)?.leaf else 0) > 0
  visit.gap_above() + if is_closed { 1 } else { 0 }
}

// If one of block a's edges comes before one of block b's, it's in the same gap or an earlier one.
// It's an earlier one if padding, a border or a leaf's content comes between them.
spec fn Walk.are_in_order(self, a: Int, b: Int) -> Bool {
  require 0 <= a < @visits.size, 0 <= b < @visits.size

  (first, second) = (@visits[a], @visits[b])
  if first.lane != second.lane or first.is_column() or second.is_column() { return true }

  (a >= b or @first_inside(a) <= second.gap_above())
    and (if first.stage is :left_stacked(_, span, Ending { end, .. }) and end <= b {
      span.bottom_edge.gap <= second.gap_above()
    })
    and if second.stage is :left_stacked(_, outer, Ending { end: outer_end, .. }) {
      last_inside = outer.bottom_edge.gap - min(second.sizes.bottom_inset(), 1)
      (a >= outer_end or @first_inside(a) <= last_inside)
        and if first.stage is :left_stacked(_, span, Ending { end, .. })
            and (end <= b or b < a < outer_end) {
              span.bottom_edge.gap <= last_inside
            }
    }
}

proof fn all_stay_in_flow(
  before: Walk,
  walk: Walk,
  lane: Int,
  spacing: Held?,
  added: [Margin],
  gap: Int,
) {
  require before.has_edges(), walk.follows(before, lane, spacing, added, gap)
  claim every id, visit in before.visits {
    visit.lane < walk.flows.size
      and before.flows[visit.lane].bands.size <= walk.flows[visit.lane].bands.size
      and (visit.is_column() or is_in_flow(visit, walk.flows[visit.lane]))
  } by {
    prove before.is_in_its_flow(id)
  }
}

proof fn enter_keeps_edges(before: Walk, walk: Walk, item: Item) {
  require before.is_tree(),
    before.has_left_items(),
    before.has_edges(),
    walk.has_entered(before, item)
  claim walk.has_edges()

  id = before.visits.size
  visit = walk.visits[id]
  if visit.is_stacked() {
    all_stay_in_flow(
      before,
      walk,
      visit.lane,
      walk.released(before, visit.lane),
      named(id, :top, visit.sizes.margin.top),
      visit.gap_above(),
    )
  }
}

proof fn content_keeps_edges(before: Walk, walk: Walk, height: Length) {
  require before.is_tree(),
    before.has_left_items(),
    before.has_edges(),
    walk.has_filled(before, height)
  claim walk.has_edges()

  lane = before.lane_of(before.open.last())
  all_stay_in_flow(before, walk, lane, walk.released(before, lane), [], 0)
}

proof fn leave_keeps_edges(before: Walk, walk: Walk, id: BlockId) {
  require before.is_tree(), before.has_left_items(), before.has_edges(), walk.has_left(before, id)
  claim walk.has_edges()

  visit = walk.visits[id]
  if visit.span() is some(span) {
    own = named(id, :bottom, visit.sizes.margin.bottom)
    all_stay_in_flow(
      before,
      walk,
      visit.lane,
      walk.released_by(before, visit),
      own,
      span.bottom_edge.gap,
    )
  }
}

// A block that isn't empty has the same top as a parent whose top margin is in the same gap.
proof fn starts_with_parent(walk: Walk, id: Int) {
  require walk.is_valid(), walk.open.is_empty(), 0 <= id < walk.visits.size

  spec visit = walk.visits[id]

  claim if visit.parent is some(parent)
      and walk.visits[parent].is_stacked()
      and walk.visits[parent].gap_above() == visit.gap_above()
      and visit.span() is some(span)
      and span.top_edge != span.bottom_edge {
    walk.visits[parent].span() is some(outer)
      and outer.top_edge != outer.bottom_edge
      and outer.top == span.top
  }

  if visit.parent is some(parent) { prove walk.are_in_order(id, parent) }
}

// The margins in each gap are just those of the blocks whose edges are there.
spec fn Walk.has_margins(self) -> Bool {
  opaque
  (every lane, flow in @flows {
    every at in 0..=flow.bands.size { @has_gap(lane, at) }
  })
    and every id, visit in @visits {
      @flows.get(visit.lane) is some(flow) and (visit.is_column() or holds_both(flow, id, visit))
    }
}

// A spacing only joins a gap as that closes.
spec fn Walk.has_gap(self, lane: Int, at: Int) -> Bool {
  flow = @flows.get(lane) else return false
  every margin in flow.margins_at(at) {
    @belongs(margin, lane, at) and (margin.side is not :spacing or at < flow.bands.size)
  }
}

spec fn holds_both(flow: Flow, id: BlockId, visit: Visit) -> Bool {
  holds(flow.margins_at(visit.gap_above()), id, :top, visit.sizes.margin.top)
    and if visit.span() is some(span) {
      holds(flow.margins_at(span.bottom_edge.gap), id, :bottom, visit.sizes.margin.bottom)
    }
}

// Whether a stacked block has this margin in this gap, or a group or a column has this spacing.
spec fn Walk.belongs(self, margin: Margin, lane: Int, at: Int) -> Bool {
  visit = @visits.get(margin.block) else return false
  visit.lane == lane and match margin.side {
    :top => visit.is_stacked() and margin.size == visit.sizes.margin.top and at == visit.gap_above()
    :bottom => visit.is_stacked()
      and margin.size == visit.sizes.margin.bottom
      and visit.span() is some(span)
      and at == span.bottom_edge.gap
    :spacing =>
      margin.size == visit.spacing and @ends_in(margin.block, at) and @starts_in(margin.block, at)
  }
}

// Whether one of a group's blocks isn't empty, and has its bottom margin in this gap.
spec fn Walk.ends_in(self, group: BlockId, at: Int) -> Bool {
  opaque
  any upper in @visits {
    upper.parent == group and upper.is_nonempty() and upper.gap_below() == at
  }
}

// Whether one has its top margin there, and hasn't turned out to be empty.
spec fn Walk.starts_in(self, group: BlockId, at: Int) -> Bool {
  opaque
  any lower in @visits {
    (lower.parent == group and lower.is_stacked() and lower.gap_above() == at)
      and (lower.is_open() or lower.gap_below() > at)
  }
}

// A flow that carries on keeps its margins, and gains no others but these.
proof fn gains_margins(earlier: Flow, flow: Flow, spacing: Held?, added: [Margin], gap: Int) {
  require flow.extends(earlier, spacing, added, gap)
  claim every at in 0..=flow.bands.size {
    (every margin in earlier.margins_at(at) { flow.margins_at(at).has(margin) })
      and every margin in flow.margins_at(at) {
        earlier.margins_at(at).has(margin)
          or (at == gap and added.has(margin))
          or (at == earlier.bands.size and spacing?.spacing == margin)
      }
  }
}

proof fn entering_keeps_owners(before: Walk, walk: Walk) {
  require before.visits.is_prefix_of(walk.visits)
  claim every group: BlockId {
    every at: Int {
      (not before.ends_in(group, at) or walk.ends_in(group, at))
        and (not before.starts_in(group, at) or walk.starts_in(group, at))
    }
  }
}

proof fn leaving_keeps_owners(before: Walk, walk: Walk, id: BlockId) {
  require walk.has_left(before, id), before.visits[id].is_open()
  claim every group: BlockId {
    every at: Int {
      (not before.ends_in(group, at) or walk.ends_in(group, at))
        and if before.starts_in(group, at) {
          walk.starts_in(group, at)
            or (before.visits[id].parent == group
              and walk.visits[id].gap_below() == at
              and before.visits[id].is_stacked())
        }
    }
  }
}

proof fn enter_keeps_margins(before: Walk, walk: Walk, item: Item) {
  require before.is_tree(), before.has_lanes(), before.has_held()
  require before.has_margins(), walk.has_entered(before, item)
  claim walk.has_margins()

  id = before.visits.size
  visit = walk.visits[id]
  entering_keeps_owners(before, walk)
  if before.open.last() is some(parent) {
    held_belongs(before, parent)
  } else {
    page_holds_nothing(before)
  }

  if visit.is_stacked() {
    spacing = walk.released(before, visit.lane)
    own = named(id, :top, visit.sizes.margin.top)
    gains_margins(before.flows[visit.lane], walk.flows[visit.lane], spacing, own, visit.gap_above())
    prove if spacing is some(held) { walk.belongs(held.spacing, visit.lane, visit.gap_above()) }
  }

  prove every lane, flow in walk.flows {
    every at in 0..=flow.bands.size { walk.has_gap(lane, at) }
  } by {
    prove lane >= before.flows.size
      or at > before.flows[lane].bands.size
      or before.has_gap(lane, at)
  }
}

proof fn leave_keeps_margins(before: Walk, walk: Walk, id: BlockId) {
  require before.is_tree(), before.has_lanes(), before.has_held()
  require before.has_margins(), walk.has_left(before, id)
  claim walk.has_margins()

  visit = walk.visits[id]
  held_belongs(before, id)
  leaving_keeps_owners(before, walk, id)
  prove before.is_in_lane(id)
  if visit.is_stacked() {
    spacing = walk.released_by(before, visit)
    own = named(id, :bottom, visit.sizes.margin.bottom)
    gains_margins(before.flows[visit.lane], walk.flows[visit.lane], spacing, own, visit.gap_below())
    prove if spacing is some(held) { walk.belongs(held.spacing, visit.lane, visit.gap_above()) }
  }

  prove every lane, flow in walk.flows {
    every at in 0..=flow.bands.size { walk.has_gap(lane, at) }
  } by {
    prove at > before.flows[lane].bands.size or before.has_gap(lane, at)
  }
}

proof fn content_keeps_margins(before: Walk, walk: Walk, height: Length) {
  require before.is_tree(), before.has_lanes(), before.has_held()
  require before.has_margins(), walk.has_filled(before, height)
  claim walk.has_margins()

  own = before.lane_of(before.open.last())
  held_belongs(before, before.open[before.open.size - 1])
  entering_keeps_owners(before, walk)
  gains_margins(before.flows[own], walk.flows[own], walk.released(before, own), [], 0)
  prove every lane, flow in walk.flows {
    every at in 0..=flow.bands.size { walk.has_gap(lane, at) }
  }
}
