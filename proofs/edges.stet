// Where the walk's blocks are among the bands. Rules 2 and 4 rest on this.

part of walk

spec fn Walk.has_edges(self) -> Bool {
  opaque
  (every id, visit in @visits {
    is_in_flow(visit, @flows[0]) and @first_inside(id) <= @flows[0].bands.size
  })
    and every a in 0..@visits.size {
      every b in 0..@visits.size { @are_in_order(a, b) }
    }
}

spec fn is_in_flow(visit: Visit, flow: Flow) -> Bool {
  flow.is_gap(visit.gap_above)
    and (visit.sizes.top_inset() == 0 or visit.gap_above < flow.bands.size)
    and if visit.exit is some((some(span), _)) {
      flow.has_span(span, visit.sizes, visit.gap_above) and span.bottom_edge.gap <= flow.bands.size
    }
}

// The first gap that a margin inside this block could be in.
spec fn Walk.first_inside(self, id: Int) -> Int {
  visit = @visits.get(id) else return 0
  is_closed = visit.sizes.top_inset() > 0 or (@items.get(id)?.leaf else 0) > 0
  visit.gap_above + if is_closed { 1 } else { 0 }
}

// If one of block a's edges comes before one of block b's, it's in the same gap or an earlier one.
// It's an earlier one if padding, a border or a leaf's content comes between them.
spec fn Walk.are_in_order(self, a: Int, b: Int) -> Bool {
  require 0 <= a < @visits.size, 0 <= b < @visits.size

  (first, second) = (@visits[a], @visits[b])
  (a >= b or @first_inside(a) <= second.gap_above)
    and (if first.exit is some((some(span), end)) and end <= b {
      span.bottom_edge.gap <= second.gap_above
    })
    and if second.exit is some((some(outer), outer_end)) {
      last_inside = outer.bottom_edge.gap - min(second.sizes.bottom_inset(), 1)
      (a >= outer_end or @first_inside(a) <= last_inside)
        and if first.exit is some((some(span), end)) and (end <= b or b < a < outer_end) {
          span.bottom_edge.gap <= last_inside
        }
    }
}

proof fn stays_in_flow(visit: Visit, earlier: Flow, later: Flow, added: [Margin], gap: Int) {
  require is_in_flow(visit, earlier), later.extends(earlier, added, gap)
  claim is_in_flow(visit, later)
}

proof fn all_stay_in_flow(before: Walk, later: Flow, added: [Margin], gap: Int) {
  require before.has_edges(), later.extends(before.flows[0], added, gap)
  claim every visit in before.visits { is_in_flow(visit, later) } by {
    stays_in_flow(visit, before.flows[0], later, added, gap)
  }
}

proof fn enter_keeps_edges(before: Walk, walk: Walk) {
  spec id = before.visits.size

  require before.is_valid(), walk.visits.size == id + 1, walk.visits[..id] == before.visits
  require walk.items.size == id + 1, walk.items[..id] == before.items
  require walk.visits[id].exit is none, walk.visits[id].gap_above == before.flows[0].bands.size
  require walk.first_inside(id) <= walk.flows[0].bands.size
  require walk.flows[0].extends(
    before.flows[0],
    named(id, :top, walk.visits[id].sizes.margin.top),
    before.flows[0].bands.size,
  )

  claim walk.has_edges()

  all_stay_in_flow(
    before,
    walk.flows[0],
    named(id, :top, walk.visits[id].sizes.margin.top),
    before.flows[0].bands.size,
  )
}

proof fn content_keeps_edges(before: Walk, walk: Walk, height: Length) {
  require before.is_ready(),
    walk.visits == before.visits,
    walk.flows[0].extends(before.flows[0], [], 0)
  require before.items.last() is some(item) and item.leaf is none
  require walk.items == with_height(before.items, height),
    height == 0 or before.flows[0].bands.size < walk.flows[0].bands.size
  claim walk.has_edges()

  all_stay_in_flow(before, walk.flows[0], [], 0)
}

proof fn leave_keeps_edges(before: Walk, walk: Walk, id: BlockId) {
  require before.is_valid(),
    before.open.last() == id,
    id < walk.visits.size,
    id < before.visits.size
  require walk.visits
    == before.visits.with_item_at(id, Visit { ..before.visits[id], exit: walk.visits[id].exit })
  require walk.visits[id].exit is some((some(span), end))
    and end == walk.visits.size
    and walk.flows[0].has_span(span, walk.visits[id].sizes, walk.visits[id].gap_above)
    and span.bottom_edge.gap == walk.flows[0].bands.size
  require walk.items == before.items
  require walk.visits[id].sizes.bottom_inset() == 0
    or before.flows[0].bands.size < walk.flows[0].bands.size
  require walk.flows[0].extends(
    before.flows[0],
    named(id, :bottom, walk.visits[id].sizes.margin.bottom),
    walk.flows[0].bands.size,
  )
  claim walk.has_edges()

  all_stay_in_flow(
    before,
    walk.flows[0],
    named(id, :bottom, walk.visits[id].sizes.margin.bottom),
    walk.flows[0].bands.size,
  )
}

// A block that isn't empty has the same top as a parent whose top margin is in the same gap.
proof fn starts_with_parent(walk: Walk, id: Int) {
  require walk.is_valid(), walk.open.is_empty(), 0 <= id < walk.visits.size

  spec visit = walk.visits[id]

  claim if visit.parent is some(parent)
      and walk.visits[parent].gap_above == visit.gap_above
      and visit.exit is some((some(span), _))
      and span.top_edge != span.bottom_edge {
    walk.visits[parent].exit is some((some(outer), _))
      and outer.top_edge != outer.bottom_edge
      and outer.top == span.top
  }

  if visit.parent is some(parent) { prove walk.are_in_order(id, parent) }
}

// What `finish` makes of a visit. Only an empty block moves, and it stays in the same gap.
spec fn is_finished(visit: Visit, block: Placed, links: Links, flow: Flow) -> Bool {
  visit.exit is some((some(span), end))
    and is_linked(flow, block, links)
    and block.margin == visit.sizes.margin
    and block.border == visit.sizes.border
    and block.padding == visit.sizes.padding
    and links.top.gap == visit.gap_above
    and links.bottom.gap == span.bottom_edge.gap
    and links.end == end
    and (span.top_edge == span.bottom_edge or block.frame.y == span.top)
}

// The margins in each gap are just those of the blocks whose edges are there.
spec fn Walk.has_margins(self) -> Bool {
  opaque
  (every at in 0..=@flows[0].bands.size {
    every margin in @flows[0].margins_at(at) { @gap_of(margin) == at }
  })
    and every id, visit in @visits {
      holds(@flows[0].margins_at(visit.gap_above), id, :top, visit.sizes.margin.top)
        and if visit.exit is some((some(span), _)) {
          holds(@flows[0].margins_at(span.bottom_edge.gap), id, :bottom, visit.sizes.margin.bottom)
        }
    }
}

// The gap that a margin belongs in, or none if no block has that margin.
spec fn Walk.gap_of(self, margin: Margin) -> Int? {
  visit = try @visits.get(margin.block)
  match margin.side {
    :top => if margin.size == visit.sizes.margin.top { visit.gap_above } else { none }
    :bottom => if margin.size == visit.sizes.margin.bottom {
      (try visit.exit).0?.bottom_edge.gap
    } else {
      none
    }
  }
}

// Adding a block's margin to the flow keeps that true, if the walk notes which gap it went into.
proof fn adding_keeps_margins(
  before: Walk,
  walk: Walk,
  id: BlockId,
  side: Side,
  size: Offset,
  at: Int,
) {
  require before.has_margins(),
    0 <= at <= walk.flows[0].bands.size,
    walk.flows[0].extends(before.flows[0], named(id, side, size), at)
  require size == 0 or walk.gap_of(Margin { block: id, side, size }) == at
  require if side is :top {
    walk.visits.size == id + 1
      and walk.visits[..id] == before.visits
      and walk.visits[id].exit is none
      and walk.visits[id].gap_above == at
      and walk.visits[id].sizes.margin.top == size
  } else {
    id < before.visits.size
      and id < walk.visits.size
      and before.visits[id].exit is none
      and walk.visits
        == before.visits.with_item_at(id, Visit { ..before.visits[id], exit: walk.visits[id].exit })
      and walk.visits[id].exit is some((some(span), _))
      and span.bottom_edge.gap == at
      and walk.visits[id].sizes.margin.bottom == size
  }

  claim walk.has_margins()
}

proof fn moving_keeps_margins(before: Walk, walk: Walk) {
  require before.has_margins(),
    walk.visits == before.visits,
    walk.flows[0].extends(before.flows[0], [], 0)
  claim walk.has_margins()
}

spec fn is_layout_of(visits: [Visit], flow: Flow, layout: Layout, links: [Links]) -> Bool {
  layout.is_made_of(links, flow)
    and layout.blocks.size == visits.size
    and links.size == visits.size
    and every id, visit in visits { is_finished(visit, layout.blocks[id], links[id], flow) }
}

proof fn finish_keeps_margins(walk: Walk, layout: Layout, links: [Links]) {
  require walk.has_margins(), is_layout_of(walk.visits, walk.flows[0], layout, links)
  claim layout.has_margins()
}

proof fn finish_keeps_order(walk: Walk, flow: Flow, layout: Layout, links: [Links]) {
  require walk.is_valid(),
    layout.document() == walk.items,
    is_layout_of(walk.visits, flow, layout, links)
  claim layout.is_in_order()
}
