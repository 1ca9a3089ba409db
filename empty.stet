// Decides where an empty block lies. README.md defines "empty" and "blank", under "Empty blocks".
//
// An empty block closes no gap, so the flow leaves it before that gap is complete. Its place has to
// wait until the walk is over.

part of walk

// Returns an empty block's top, and the edge that stands for both its top and its bottom. Each of
// the four cases overrides those before it.
fn Sheet.place_empty(
  edit self,
  visit: Visit,
  span: Span,
  group_end: Edge?,
  walk: ProofOnly<Walk>,
) -> (Offset, Edge) fails TooLarge {
  spec top = spot_of(walk.items, old @blocks.size, walk.page.room()).top

  proved require @is_ready_for(walk, visit, span, group_end) and span.is_empty()
  claim never panics
  claim identical(self, Sheet { ..old self, ledges: @ledges }) and @has_ledges()
  claim if fails { not is_in_range(top) }
  claim if succeeds {
    @lanes.get(visit.lane) is some(lane)
      and (result.0 == top and lane.flow.has_edge(result.1, top))
      and result.1.gap == lane.skipped + span.top_edge.gap
  }

  proof can_add_stacked(self, walk)
  proof can_place_empty(self, walk)

  // 1. It lies in its gap, after the margins that come before its bottom one.
  lane = @lane(visit.lane)
  var y = lane.origin + span.top, edge = lane.edge(span.top_edge)

  // 2. It lies below a spacing that was held above it, unless its parent's blocks ended in this
  // gap, since the spacing was then dropped.
  if span.spaced_top is some(spaced_top) and span.top_edge.gap != group_end?.gap {
    y = lane.origin + spaced_top

    // The spacing joined the gap after the edge was noted, so one more margin is now above it.
    edge.passed = Size.of(edge.passed + 1) else panic("no gap has that many margins")
  }

  // 3. It lies at its parent's top, if their top margins are in one gap.
  if visit.parent is some(parent) and @links_of(parent).top.gap == edge.gap {
    return (@placed(parent).frame.y, @links_of(parent).top)
  }

  // 4. If it's blank, it's held back at the limit, so that inserting one doesn't get a document
  // refused.
  if Offset.of(y) is some(within) { return (within, edge) }
  if not visit.is_blank() { fail TooLarge {} }
  @ledge_above(visit.lane, edge)
}

// Where all the blocks in this one's parent end, once the walk is over. The root has no parent.
fn Walk.group_end(self, visit: Visit) -> Edge? {
  ending = @visit(try visit.parent).ending() else panic("every block has been left")
  ending.inner_end
}

// A block is blank if its flow got no band and no margin between entering it and leaving it.
fn Visit.is_blank(self) -> Bool {
  :left_stacked(start, span, ending) = @stage else return false
  span.bottom_edge.gap == start.gap and ending.inner_end == start and @sizes.margin.bottom == 0
}

// The last point in a gap that's within the limit, and comes no later than this edge. Any other
// would put some blocks' edges out of order, and leave no bands to lead from one to the next.
fn Sheet.ledge_above(edit self, lane: Size, edge: Edge) -> (Offset, Edge) {
  proved require @has_ledges()
    and @lanes.get(lane) is some(own)
    and own.flow.has_room_for(edge.gap, edge.passed)
  claim never panics
  claim identical(self, Sheet { ..old self, ledges: @ledges }) and @has_ledges()
  claim @lanes.get(lane)?.flow is some(flow)
    and (result.1.gap == edge.gap and flow.has_edge(result.1, result.0))
    and result.0 == flow.ledge_at(edge.gap, edge.passed)

  band = @lane(lane).flow.bands.get(edge.gap) else panic("every gap was closed")
  ledges = @ledges.get_or_insert_by((lane, edge.gap), () => ledges_in(band))
  Ledge { passed, y } = ledges.get(edge.passed) else panic("an edge is in its gap")
  (y, Edge { ..edge, passed })
}
