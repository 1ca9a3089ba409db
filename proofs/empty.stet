// Why each empty block's edge stays in its flow as the walk goes on, and why empty.stet then puts
// the block where exact/document.stet says.

part of walk

spec fn Walk.has_empties(self) -> Bool {
  opaque
  every id in 0..@visits.size { @has_empty(id) }
}

// Whether a stacked block's top margin is in the same gap as its parent's.
spec fn Walk.starts_with_group(self, visit: Visit) -> Bool {
  @visits.get(visit.parent else -1) is some(group)
    and (group.is_stacked() and group.gap_above() == visit.gap_above())
}

// Where an empty block lies, unless that's its parent's top. If its parent's spacing was being
// held, that comes before it once the gap has closed inside its parent.
spec fn Walk.has_empty(self, id: Int) -> Bool {
  opaque
  visit = @visits.get(id) else return false
  span = visit.span() else return true
  if span.top_edge != span.bottom_edge { return true }
  flow = @flows.get(visit.lane) else return false
  edge = span.top_edge
  if edge != visit.ending()?.inner_end { return false }
  if @starts_with_group(visit) { return true }

  top = span.spaced_top else return flow.has_edge(edge, span.top) and flow.keeps(edge)
  parent = visit.parent else return false
  group = @visits.get(parent) else return false
  end = group.ending()?.inner_end.gap else flow.bands.size
  group.lane == visit.lane
    and if end != edge.gap {
      edge.gap < flow.bands.size and flow.has_edge_after(edge, top)
    } else if group.is_open() {
      flow.has_edge(edge, span.top) and flow.has_held_above(edge, parent, top)
    } else {
      flow.has_edge(edge, span.top) and (group.is_column() or flow.keeps(edge))
    }
}

// What becomes of an empty block's edge when its flow carries on.
proof fn carries_edge(
  earlier: Flow,
  flow: Flow,
  spacing: Held?,
  added: [Margin],
  gap: Int,
  span: Span,
  group: BlockId,
) {
  spec edge = span.top_edge
  spec top = span.spaced_top else 0

  require flow.extends(earlier, spacing, added, gap), spacing is none or spacing == earlier.held

  claim if earlier.has_edge(edge, span.top) and (spacing is none or earlier.keeps(edge)) {
    flow.has_edge(edge, span.top)
  }

  claim if earlier.has_edge_after(edge, top) and edge.gap < earlier.bands.size {
    flow.has_edge_after(edge, top)
  }

  claim if earlier.has_held_above(edge, group, top) {
    (earlier.held?.spacing.block == group and edge.gap == earlier.bands.size)
      and (spacing is none or flow.has_edge_after(edge, top))
      and if spacing is none
          and flow.bands.size == earlier.bands.size
          and flow.held == earlier.held {
            flow.has_held_above(edge, group, top)
          }
  }

  claim if earlier.has_edge(edge, span.top) {
    edge.gap <= earlier.bands.size and edge.passed <= earlier.margins_at(edge.gap).size
  }

  margins = earlier.open_gap.margins
  if earlier.has_held_above(edge, group, top) and spacing is some(held) {
    prove flow.margins_at(edge.gap)[..edge.passed + 1]
      == inserted(margins[..edge.passed], held.passed, held.spacing)
  }
}

// A flow that only passes a top edge or content leaves each empty block where it should be.
proof fn passing_keeps_empty(
  before: Walk,
  walk: Walk,
  lane: Int,
  added: [Margin],
  gap: Int,
  id: Int,
) {
  require before.has_empty(id), before.visits.is_prefix_of(walk.visits)
  require (before.visits[id].parent else -1) < id
  require walk.follows(before, lane, walk.joined_since(before, lane), added, gap)
  require walk.flows[lane].carries_held(before.flows[lane])
  require every visit in before.visits {
    visit.lane != lane or visit.is_open() or visit.is_stacked()
  }

  claim walk.has_empty(id)

  visit = before.visits[id]
  if visit.lane == lane and visit.span() is some(span) {
    spacing = walk.joined_since(before, lane)
    carries_edge(
      before.flows[lane],
      walk.flows[lane],
      spacing,
      added,
      gap,
      span,
      visit.parent else 0,
    )
  }
}

proof fn enter_keeps_empties(before: Walk, walk: Walk, item: Item) {
  require before.is_tree(), before.has_lanes(), before.has_held(), before.has_empties()
  require walk.has_entered(before, item)
  claim walk.has_empties()

  visit = walk.visits[before.visits.size]
  own = named(before.visits.size, :top, visit.sizes.margin.top)
  prove every id in 0..before.visits.size { walk.has_empty(id) } by {
    if visit.is_stacked() {
      passing_keeps_empty(before, walk, visit.lane, own, visit.gap_above(), id)
    }
  }
}

proof fn content_keeps_empties(before: Walk, walk: Walk, height: Length) {
  require before.is_tree(), before.has_lanes(), before.has_held(), before.has_empties()
  require walk.has_filled(before, height)
  claim walk.has_empties()

  prove every id in 0..before.visits.size { walk.has_empty(id) } by {
    passing_keeps_empty(before, walk, before.lane_of(before.open.last()), [], 0, id)
  }
}

proof fn leave_keeps_empties(before: Walk, walk: Walk, id: BlockId) {
  require before.is_tree(), before.has_lanes(), before.has_held(), before.has_empties()
  require walk.has_left(before, id)
  claim walk.has_empties()

  held_belongs(before, id)
  lane_is_free(before, id)
  prove walk.has_empty(id) by { prove before.is_in_lane(id) }
  prove every other in 0..before.visits.size { walk.has_empty(other) } by {
    if other != id { leave_keeps_empty(before, walk, id, other) }
  }
}

proof fn leave_keeps_empty(before: Walk, walk: Walk, id: BlockId, other: Int) {
  require before.is_tree(), before.has_lanes(), before.has_held(), before.has_empty(other)
  require walk.has_left(before, id), other != id
  claim walk.has_empty(other)

  lane_is_free(before, id)
  (left, visit) = (walk.visits[id], before.visits[other])
  if visit.lane == left.lane and visit.span() is some(span) and left.span() is some(known) {
    carries_edge(
      before.flows[left.lane],
      walk.flows[left.lane],
      walk.joined_on_leaving(before, left),
      named(id, :bottom, left.sizes.margin.bottom),
      known.bottom_edge.gap,
      span,
      visit.parent else 0,
    )
  }
}

// A stacked block's span, once it's known whether a spacing lies above it.
spec fn Walk.span_of(self, visit: Visit) -> Span? {
  span = visit.span() else return none
  group_end = @visits.get(visit.parent else -1)?.ending()?.inner_end else return span
  if span.spaced_top is some(top) and span.top_edge.gap != group_end.gap {
    edge = Edge { ..span.top_edge, passed: try Size.of(span.top_edge.passed + 1) }
    return Span { top, content_height: 0, top_edge: edge, bottom_edge: edge }
  }

  span
}

// That span differs from the one that was noted only if the block is empty, and is in the flow
// unless the block lies at its parent's top.
proof fn settles_in_flow(walk: Walk, id: Int) {
  spec visit = walk.visits[id]

  require walk.is_over(), 0 <= id < walk.visits.size, visit.is_stacked()

  claim visit.span() is some(noted)
    and walk.span_of(visit) is some(span)
    and walk.flows.get(visit.lane) is some(flow)
    and flow.has_span(noted, visit.sizes, visit.gap_above())
    and (span.top_edge.gap == visit.gap_above() and span.bottom_edge.gap == noted.bottom_edge.gap)
    and (span.content_height == noted.content_height and span.bottom_edge.gap <= flow.bands.size)
    and (span == noted
      or (span.top_edge == span.bottom_edge and noted.top_edge == noted.bottom_edge))
    and (noted.top_edge != noted.bottom_edge or noted.top_edge == visit.ending()?.inner_end)
    and (noted.spaced_top is none or visit.parent is not none)
    and (walk.starts_with_group(visit) or flow.has_edge(span.top_edge, span.top))

  is_settled(walk, id)
  prove walk.is_in_its_flow(id) and walk.has_empty(id)
}

// A lane has the same ledges as the cursor that passed its blocks.
proof fn moves_ledge(flow: Flow, content: Flow, skipped: Size, origin: Int, edge: Edge, y: Int) {
  require flow.has_copy(content, skipped, origin), content.has_edge(edge, y)
  require skipped + content.bands.size < flow.bands.size
  claim flow.has_room_for(skipped + edge.gap, edge.passed)
  claim flow.ledge_at(skipped + edge.gap, edge.passed)
    == ledge_above(content.cursor(), origin, edge.mark())

  cursor = content.cursor()
  prove (cursor.gaps.get(edge.gap) else cursor.margins) == sizes_in(content.margins_at(edge.gap))
}

// The top of a stacked block that doesn't start with its parent.
spec fn top_in(lane: Lane, visit: Visit, span: Span) -> Int {
  top = lane.origin + span.top
  if is_in_range(top) or not visit.is_blank() { return top }
  lane.flow.ledge_at(lane.skipped + span.top_edge.gap, span.top_edge.passed)
}

proof fn has_own_top(sheet: Sheet, walk: Walk, id: Int) {
  spec visit = walk.visits[id]
  spec page = walk.page.room()

  require walk.is_over(), 0 <= id < walk.visits.size, visit.is_stacked()
  require sheet.has_lane(walk, visit.lane), not walk.starts_with_group(visit)

  claim id < walk.items.size
    and walk.span_of(visit) is some(span)
    and sheet.lanes.get(visit.lane) is some(lane)
    and walk.flows.get(visit.lane) is some(content)
    and visit.ending() is some(ending)
    and walk.visits.get(visit.parent else id)?.ending() is some(group)
    and lane.flow.has_room_for(lane.skipped + span.top_edge.gap, span.top_edge.passed)
    and top_in(lane, visit, span) == own_top(
      opened(walk.items, id, page),
      ending.inner_end.mark(),
      exit_of(walk.items, id, page),
      group.inner_end.mark(),
      lane.origin,
      content.cursor(),
    )

  is_settled(walk, id)
  settles_in_flow(walk, id)
  if walk.span_of(visit) is some(span) {
    (lane, content) = (sheet.lanes[visit.lane], walk.flows[visit.lane])
    moves_ledge(lane.flow, content, lane.skipped, lane.origin, span.top_edge, span.top)
  }
}

// The edge that an empty block starts from, its parent's or its own, is in its lane's flow.
proof fn can_place_empty(sheet: Sheet, walk: Walk) {
  spec id = sheet.blocks.size
  spec visit = walk.visits[id]

  require walk.is_over(), sheet.is_start_of(walk), id < walk.visits.size, visit.is_stacked()

  claim walk.span_of(visit) is some(span)
    and sheet.lanes.get(visit.lane) is some(lane)
    and if walk.starts_with_group(visit) {
      visit.parent is some(parent)
        and parent < min(id, sheet.links.size)
        and lane.flow.has_edge(sheet.links[parent].top, sheet.blocks[parent].frame.y)
    } else {
      every edge: Edge {
        if edge.gap == lane.skipped + span.top_edge.gap and edge.passed == span.top_edge.passed {
          lane.flow.has_edge(edge, lane.origin + span.top)
        }
      }
    }

  settles_in_flow(walk, id)
  prove walk.is_in_lane(id) and sheet.has_lane(walk, visit.lane)
  if visit.parent is some(parent) { prove sheet.has_block(walk, parent) }
}
