// Where the walk's stacked blocks are among the bands of their lanes. Rules 2 and 4 rest on this.
// A column's own edges are in no flow until the walk is over.

part of walk

spec fn Walk.has_edges(self) -> Bool {
  opaque
  (every id in 0..@visits.size { @is_in_its_flow(id) }) and every a in 0..@visits.size {
    every b in 0..@visits.size { @are_in_order(a, b) }
  }
}

spec fn Walk.is_in_its_flow(self, id: Int) -> Bool {
  visit = @visits.get(id) else return false
  flow = @flows.get(visit.lane) else return false
  visit.is_column() or (is_in_flow(visit, flow) and @first_inside(id) <= flow.bands.size)
}

spec fn is_in_flow(visit: Visit, flow: Flow) -> Bool {
  flow.is_gap(visit.gap_above())
    and (visit.sizes.top_inset() == 0 or visit.gap_above() < flow.bands.size)
    and if visit.span() is some(span) {
      flow.has_span(span, visit.sizes, visit.gap_above())
        and span.bottom_edge.gap <= flow.bands.size
    }
}

// The first gap that a margin inside this block could be in.
spec fn Walk.first_inside(self, id: Int) -> Int {
  visit = @visits.get(id) else return 0
  is_closed = visit.sizes.top_inset() > 0 or (@items.get(id)?.leaf else 0) > 0
  visit.gap_above() + if is_closed { 1 } else { 0 }
}

// If one of block a's edges comes before one of block b's, it's in the same gap or an earlier one.
// It's an earlier one if padding, a border or a leaf's content comes between them.
spec fn Walk.are_in_order(self, a: Int, b: Int) -> Bool {
  require 0 <= a < @visits.size, 0 <= b < @visits.size

  (first, second) = (@visits[a], @visits[b])
  if first.lane != second.lane or first.is_column() or second.is_column() { return true }

  (a >= b or @first_inside(a) <= second.gap_above())
    and (if first.stage is :left_stacked(_, span, Ending { end, .. }) and end <= b {
      span.bottom_edge.gap <= second.gap_above()
    })
    and if second.stage is :left_stacked(_, outer, Ending { end: outer_end, .. }) {
      last_inside = outer.bottom_edge.gap - min(second.sizes.bottom_inset(), 1)
      (a >= outer_end or @first_inside(a) <= last_inside)
        and if first.stage is :left_stacked(_, span, Ending { end, .. })
            and (end <= b or b < a < outer_end) {
              span.bottom_edge.gap <= last_inside
            }
    }
}

proof fn all_stay_in_flow(
  before: Walk,
  walk: Walk,
  lane: Int,
  spacing: Held?,
  added: [Margin],
  gap: Int,
) {
  require before.has_edges(), walk.follows(before, lane, spacing, added, gap)
  claim every id, visit in before.visits {
    visit.lane < walk.flows.size
      and before.flows[visit.lane].bands.size <= walk.flows[visit.lane].bands.size
      and (visit.is_column() or is_in_flow(visit, walk.flows[visit.lane]))
  } by {
    prove before.is_in_its_flow(id)
  }
}

proof fn enter_keeps_edges(before: Walk, walk: Walk, item: Item) {
  require before.is_tree(),
    before.has_left_items(),
    before.has_edges(),
    walk.has_entered(before, item)
  claim walk.has_edges()

  id = before.visits.size
  visit = walk.visits[id]
  if visit.is_stacked() {
    all_stay_in_flow(
      before,
      walk,
      visit.lane,
      walk.joined_since(before, visit.lane),
      named(id, :top, visit.sizes.margin.top),
      visit.gap_above(),
    )
  }
}

proof fn content_keeps_edges(before: Walk, walk: Walk, height: Length) {
  require before.is_tree(),
    before.has_left_items(),
    before.has_edges(),
    walk.has_filled(before, height)
  claim walk.has_edges()

  lane = before.lane_of(before.open.last())
  all_stay_in_flow(before, walk, lane, walk.joined_since(before, lane), [], 0)
}

proof fn leave_keeps_edges(before: Walk, walk: Walk, id: BlockId) {
  require before.is_tree(), before.has_left_items(), before.has_edges(), walk.has_left(before, id)
  claim walk.has_edges()

  visit = walk.visits[id]
  if visit.span() is some(span) {
    own = named(id, :bottom, visit.sizes.margin.bottom)
    all_stay_in_flow(
      before,
      walk,
      visit.lane,
      walk.joined_on_leaving(before, visit),
      own,
      span.bottom_edge.gap,
    )
  }
}

// A block that isn't empty has the same top as a parent whose top margin is in the same gap.
proof fn starts_with_parent(walk: Walk, id: Int) {
  require walk.is_valid(), walk.open.is_empty(), 0 <= id < walk.visits.size

  spec visit = walk.visits[id]

  claim if visit.parent is some(parent)
      and walk.visits[parent].is_stacked()
      and walk.visits[parent].gap_above() == visit.gap_above()
      and visit.span() is some(span)
      and span.top_edge != span.bottom_edge {
    walk.visits[parent].span() is some(outer)
      and outer.top_edge != outer.bottom_edge
      and outer.top == span.top
  }

  if visit.parent is some(parent) { prove walk.are_in_order(id, parent) }
}
