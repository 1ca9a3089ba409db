// Which margins are in each of the walk's gaps, and why each step keeps that true.

part of walk

// The margins in each gap are just those of the blocks whose edges are there.
spec fn Walk.has_margins(self) -> Bool {
  opaque
  (every lane, flow in @flows {
    every at in 0..=flow.bands.size { @has_gap(lane, at) }
  })
    and every id, visit in @visits {
      @flows.get(visit.lane) is some(flow) and (visit.is_column() or includes_both(flow, id, visit))
    }
}

// A spacing only joins a gap as that closes.
spec fn Walk.has_gap(self, lane: Int, at: Int) -> Bool {
  flow = @flows.get(lane) else return false
  every margin in flow.margins_at(at) {
    @belongs(margin, lane, at) and (margin.side is not :spacing or at < flow.bands.size)
  }
}

spec fn includes_both(flow: Flow, id: BlockId, visit: Visit) -> Bool {
  includes(flow.margins_at(visit.gap_above()), id, :top, visit.sizes.margin.top)
    and if visit.span() is some(span) {
      includes(flow.margins_at(span.bottom_edge.gap), id, :bottom, visit.sizes.margin.bottom)
    }
}

// Whether a stacked block has this margin in this gap, or a group or a column has this spacing.
spec fn Walk.belongs(self, margin: Margin, lane: Int, at: Int) -> Bool {
  visit = @visits.get(margin.block) else return false
  visit.lane == lane and match margin.side {
    :top => visit.is_stacked() and margin.size == visit.sizes.margin.top and at == visit.gap_above()
    :bottom => visit.is_stacked()
      and margin.size == visit.sizes.margin.bottom
      and visit.span() is some(span)
      and at == span.bottom_edge.gap
    :spacing =>
      margin.size == visit.spacing and @ends_in(margin.block, at) and @starts_in(margin.block, at)
  }
}

// Whether one of a group's blocks isn't empty, and has its bottom margin in this gap.
spec fn Walk.ends_in(self, group: BlockId, at: Int) -> Bool {
  opaque
  any upper in @visits {
    upper.parent == group and upper.is_nonempty() and upper.gap_below() == at
  }
}

// Whether one has its top margin there, and hasn't turned out to be empty.
spec fn Walk.starts_in(self, group: BlockId, at: Int) -> Bool {
  opaque
  any lower in @visits {
    (lower.parent == group and lower.is_stacked() and lower.gap_above() == at)
      and (lower.is_open() or lower.gap_below() > at)
  }
}

// A flow that carries on keeps its margins, and gains no others but these.
proof fn gains_margins(earlier: Flow, flow: Flow, spacing: Held?, added: [Margin], gap: Int) {
  require flow.extends(earlier, spacing, added, gap)
  claim every at in 0..=flow.bands.size {
    (every margin in earlier.margins_at(at) { flow.margins_at(at).has(margin) })
      and every margin in flow.margins_at(at) {
        earlier.margins_at(at).has(margin)
          or (at == gap and added.has(margin))
          or (at == earlier.bands.size and spacing?.spacing == margin)
      }
  }
}

proof fn entering_keeps_owners(before: Walk, walk: Walk) {
  require before.visits.is_prefix_of(walk.visits)
  claim every group: BlockId {
    every at: Int {
      (not before.ends_in(group, at) or walk.ends_in(group, at))
        and (not before.starts_in(group, at) or walk.starts_in(group, at))
    }
  }
}

proof fn leaving_keeps_owners(before: Walk, walk: Walk, id: BlockId) {
  require walk.has_left(before, id), before.visits[id].is_open()
  claim every group: BlockId {
    every at: Int {
      (not before.ends_in(group, at) or walk.ends_in(group, at))
        and if before.starts_in(group, at) {
          walk.starts_in(group, at)
            or (before.visits[id].parent == group
              and walk.visits[id].gap_below() == at
              and before.visits[id].is_stacked())
        }
    }
  }
}

proof fn enter_keeps_margins(before: Walk, walk: Walk, item: Item) {
  require before.is_tree(), before.has_lanes(), before.has_held()
  require before.has_margins(), walk.has_entered(before, item)
  claim walk.has_margins()

  id = before.visits.size
  visit = walk.visits[id]
  entering_keeps_owners(before, walk)
  if before.open.last() is some(parent) {
    held_belongs(before, parent)
  } else {
    page_has_none_held(before)
  }

  if visit.is_stacked() {
    spacing = walk.joined_since(before, visit.lane)
    own = named(id, :top, visit.sizes.margin.top)
    gains_margins(before.flows[visit.lane], walk.flows[visit.lane], spacing, own, visit.gap_above())
    prove if spacing is some(held) { walk.belongs(held.spacing, visit.lane, visit.gap_above()) }
  }

  prove every lane, flow in walk.flows {
    every at in 0..=flow.bands.size { walk.has_gap(lane, at) }
  } by {
    prove lane >= before.flows.size
      or at > before.flows[lane].bands.size
      or before.has_gap(lane, at)
  }
}

proof fn leave_keeps_margins(before: Walk, walk: Walk, id: BlockId) {
  require before.is_tree(), before.has_lanes(), before.has_held()
  require before.has_margins(), walk.has_left(before, id)
  claim walk.has_margins()

  visit = walk.visits[id]
  held_belongs(before, id)
  leaving_keeps_owners(before, walk, id)
  prove before.is_in_lane(id)
  if visit.is_stacked() {
    spacing = walk.joined_on_leaving(before, visit)
    own = named(id, :bottom, visit.sizes.margin.bottom)
    gains_margins(before.flows[visit.lane], walk.flows[visit.lane], spacing, own, visit.gap_below())
    prove if spacing is some(held) { walk.belongs(held.spacing, visit.lane, visit.gap_above()) }
  }

  prove every lane, flow in walk.flows {
    every at in 0..=flow.bands.size { walk.has_gap(lane, at) }
  } by {
    prove at > before.flows[lane].bands.size or before.has_gap(lane, at)
  }
}

proof fn content_keeps_margins(before: Walk, walk: Walk, height: Length) {
  require before.is_tree(), before.has_lanes(), before.has_held()
  require before.has_margins(), walk.has_filled(before, height)
  claim walk.has_margins()

  own = before.lane_of(before.open.last())
  held_belongs(before, before.open[before.open.size - 1])
  entering_keeps_owners(before, walk)
  gains_margins(before.flows[own], walk.flows[own], walk.joined_since(before, own), [], 0)
  prove every lane, flow in walk.flows {
    every at in 0..=flow.bands.size { walk.has_gap(lane, at) }
  }
}
