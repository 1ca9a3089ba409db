// Where the walk's blocks are among the bands. Rules 2 and 4 rest on this.

part of walk

spec fn Walk.has_edges(self) -> Bool {
  opaque
  (every visit in @visits { is_in_flow(visit, @flow) }) and every a in 0..@visits.size {
    every b in 0..@visits.size { are_in_order(@visits, a, b) }
  }
}

spec fn is_in_flow(visit: Visit, flow: Flow) -> Bool {
  flow.is_gap(visit.gap_above)
    and visit.first_inside() <= flow.bands.size
    and if visit.exit is some((span, _)) {
      flow.has_span(span, visit.sizes, visit.gap_above) and span.bottom_edge.gap <= flow.bands.size
    }
}

// The first gap that a margin inside this block could be in.
spec fn Visit.first_inside(self) -> Int { @gap_above + min(@sizes.top_inset(), 1) }

// If one of block a's edges comes before one of block b's, it's in the same gap or an earlier one.
// It's an earlier one if the first is a padded top, or the second is a padded bottom.
spec fn are_in_order(visits: [Visit], a: Int, b: Int) -> Bool {
  require 0 <= a < visits.size, 0 <= b < visits.size

  (first, second) = (visits[a], visits[b])
  (a >= b or first.first_inside() <= second.gap_above)
    and (if first.exit is some((span, end)) and end <= b {
      span.bottom_edge.gap <= second.gap_above
    })
    and if second.exit is some((outer, outer_end)) {
      last_inside = outer.bottom_edge.gap - min(second.sizes.bottom_inset(), 1)
      (a >= outer_end or first.first_inside() <= last_inside)
        and if first.exit is some((span, end))
            and (end < outer_end or (end == outer_end and a > b)) {
              span.bottom_edge.gap <= last_inside
            }
    }
}

proof fn stays_in_flow(visit: Visit, earlier: Flow, later: Flow, added: [Margin], gap: Int) {
  require is_in_flow(visit, earlier), later.extends(earlier, added, gap)
  claim is_in_flow(visit, later)

  if visit.exit is some((span, _)) {
    height = visit.sizes.top_inset() + span.content_height + visit.sizes.bottom_inset()
    edge_stays(earlier, later, added, gap, span.top_edge, span.top)
    edge_stays(earlier, later, added, gap, span.bottom_edge, span.top + height)
  }
}

proof fn all_stay_in_flow(before: Walk, later: Flow, added: [Margin], gap: Int) {
  require before.has_edges(), later.extends(before.flow, added, gap)
  claim every visit in before.visits { is_in_flow(visit, later) } by {
    stays_in_flow(visit, before.flow, later, added, gap)
  }
}

proof fn enter_keeps_edges(before: Walk, walk: Walk) {
  spec id = before.visits.size

  require before.is_valid(), walk.visits.size == id + 1, walk.visits[..id] == before.visits
  require walk.visits[id].exit is none, walk.visits[id].gap_above == before.flow.bands.size
  require walk.visits[id].first_inside() <= walk.flow.bands.size
  require walk.flow.extends(
    before.flow,
    named(id, :top, walk.visits[id].sizes.margin.top),
    before.flow.bands.size,
  )

  claim walk.has_edges()

  all_stay_in_flow(
    before,
    walk.flow,
    named(id, :top, walk.visits[id].sizes.margin.top),
    before.flow.bands.size,
  )
}

proof fn content_keeps_edges(before: Walk, walk: Walk) {
  require before.has_edges(), walk.visits == before.visits, walk.flow.extends(before.flow, [], 0)
  claim walk.has_edges()

  all_stay_in_flow(before, walk.flow, [], 0)
}

proof fn leave_keeps_edges(before: Walk, walk: Walk, id: BlockId) {
  require before.is_valid(),
    before.open.last() == id,
    id < walk.visits.size,
    id < before.visits.size
  require walk.visits
    == before.visits.with_item_at(id, Visit { ..before.visits[id], exit: walk.visits[id].exit })
  require walk.visits[id].exit is some((span, end))
    and end == walk.visits.size
    and walk.flow.has_span(span, walk.visits[id].sizes, walk.visits[id].gap_above)
    and span.bottom_edge.gap == walk.flow.bands.size
  require walk.visits[id].sizes.bottom_inset() == 0 or before.flow.bands.size < walk.flow.bands.size
  require walk.flow.extends(
    before.flow,
    named(id, :bottom, walk.visits[id].sizes.margin.bottom),
    walk.flow.bands.size,
  )
  claim walk.has_edges()

  all_stay_in_flow(
    before,
    walk.flow,
    named(id, :bottom, walk.visits[id].sizes.margin.bottom),
    walk.flow.bands.size,
  )
}

// A block that isn't empty has the same top as a parent whose top margin is in the same gap.
proof fn starts_with_parent(walk: Walk, id: Int) {
  require walk.is_valid(), walk.open.is_empty(), 0 <= id < walk.visits.size

  spec visit = walk.visits[id]

  claim if visit.parent is some(parent)
      and walk.visits[parent].gap_above == visit.gap_above
      and visit.exit is some((span, _))
      and span.top_edge != span.bottom_edge {
    walk.visits[parent].exit is some((outer, _))
      and outer.top_edge != outer.bottom_edge
      and outer.top == span.top
  }

  if visit.parent is some(parent) { prove are_in_order(walk.visits, id, parent) }
}

// What `finish` makes of a visit. Only an empty block moves, and it stays in the same gap.
spec fn is_finished(visit: Visit, block: Placed, links: Links, flow: Flow) -> Bool {
  visit.exit is some((span, end))
    and is_linked(flow, block, links)
    and links.top.gap == visit.gap_above
    and links.bottom.gap == span.bottom_edge.gap
    and links.end == end
    and (span.top_edge == span.bottom_edge or block.frame.y == span.top)
}
