// Gives each block its place on the page, in document order, once the walk has left them all.

part of walk

// The parts of a Layout, for the blocks so far.
data Sheet {
  blocks: List<Placed> = [],
  links: List<Links> = [],
  lanes: List<Lane>,
  tallest: Map<(Size, Size), Size> = Map(),

  // The ledges of each gap that needed them, by its lane and its band, since it may have many
  // blocks.
  ledges: Map<(Size, Size), List<Ledge>> = Map(),
}

fn Sheet.placed(self, id: BlockId) -> read Placed {
  @blocks.get(id) else panic("a parent comes before its children")
}

fn Sheet.links_of(self, id: BlockId) -> Links {
  @links.get(id) else panic("a parent comes before its children")
}

fn Sheet.lane(self, lane: Size) -> read Lane {
  @lanes.get(lane) else panic("a column comes before the blocks in it")
}

fn Sheet.add_stacked(
  edit self,
  visit: Visit,
  span: Span,
  end: BlockId,
  group_end: Edge?,
  walk: ProofOnly<Walk>,
) fails TooLarge {
  spec id = old @blocks.size

  proved require @is_ready_for(walk, visit, span, group_end) and visit.ending()?.end == end
  claim never panics
  claim if succeeds {
    @is_start_of(walk) and @blocks.size == id + 1 and @lanes[0] == old @lanes[0]
  }

  claim if fails { not spot_of(walk.items, id, walk.page.room()).fits() }

  proof can_add_stacked(self, walk)
  (top, top_edge, bottom_edge) = if span.is_empty() {
    (y, edge) = @place_empty(visit, span, group_end, walk)
    (y, edge, edge)
  } else {
    proof lies_where_noted(self, walk)
    lane = @lane(visit.lane)
    (to_offset(lane.origin + span.top), lane.edge(span.top_edge), lane.edge(span.bottom_edge))
  }

  @blocks.push(place(visit, top, span.content_height))
  @links.push(Links { lane: visit.lane, top: top_edge, bottom: bottom_edge, end })
  proof stacked_keeps_sheet(old self, self, walk)
}

// `content` is the flow of all that the column holds.
fn Sheet.add_column(
  edit self,
  visit: Visit,
  align: Align,
  end: BlockId,
  content: Flow,
  row: Row,
  walk: ProofOnly<Walk>,
) fails TooLarge {
  spec id = old @blocks.size
  spec site = site_of(walk.items, id, walk.page.room())

  proved require walk.is_over() and @is_start_of(walk)
  proved require walk.visits.get(@blocks.size) == visit
  proved require visit.align() == align and visit.ending()?.end == end
  proved require walk.flows.get(visit.lane) == content
    and visit.parent is some(row_id)
    and walk.rows.get(row_id) == row
  claim never panics
  claim if succeeds {
    @is_start_of(walk) and @blocks.size == id + 1 and @lanes[0] == old @lanes[0]
  }

  claim if fails { not (site.fits and site.spot.fits()) }

  proof can_add_column(self, walk)
  parent = visit.parent else panic("a column has a parent")
  column = @blocks.size
  room = @placed(parent).content
  bay = Bay {
    column,
    sizes: visit.sizes,
    align,
    row: parent,
    row_top: room.y,
    row_height: room.height,
  }

  Passage { flow, top, height, top_edge, bottom_edge, origin, skipped } =
    take bay.lead_through(content)

  outer = @links_of(parent).lane
  band = row.band.map(at => Size(@lane(outer).skipped + at))
  if band is some(at) and row.tallest?.0 == column { @tallest[(outer, at)] = @lanes.size }

  @blocks.push(place(visit, top, height))
  @links.push(Links { lane: @lanes.size, top: top_edge, bottom: bottom_edge, end })
  @lanes.push(Lane { flow, origin, skipped, fork: Fork { column, row: parent, band } })
  proof column_keeps_sheet(old self, self, walk)
}

fn place(visit: Visit, top: Offset, content_height: Length) -> Placed fails TooLarge {
  spec spot = Spot { shape: visit.sizes.shape(), x: visit.content_x, top, height: content_height }

  claim succeeds == spot.fits()
  claim if succeeds {
    lies_at(result, spot) and result.name == visit.name and result.parent == visit.parent
  }

  Sizes { margin, border, padding, width, .. } = visit.sizes
  content = Rect {
    x: visit.content_x,
    y: to_offset(top + visit.sizes.top_inset()),
    width,
    height: content_height,
  }

  frame = Rect {
    x: to_offset(content.x - padding.left - border.left),
    y: top,
    width: to_length(border.left + padding.left + width + padding.right + border.right),
    height: to_length(visit.sizes.top_inset() + content_height + visit.sizes.bottom_inset()),
  }

  Placed { name: visit.name, parent: visit.parent, frame, content, margin, border, padding }
}
