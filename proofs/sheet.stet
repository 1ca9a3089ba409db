// Why the sheet has each block where exact/document.stet says, and among the right bands.

part of walk

// Whether a walk has left all of its blocks.
spec fn Walk.is_over(self) -> Bool {
  opaque
  @is_valid() and @open.is_empty()
}

// Whether the sheet has the first blocks of a walk that's over, and the lanes of those that are
// columns.
spec fn Sheet.is_start_of(self, walk: Walk) -> Bool {
  opaque

  claim if result { @lanes.size > 0 }

  @has_sizes(walk)
    and (every id in 0..@blocks.size { @has_block(walk, id) and @has_site(walk, id) })
    and (every lane in 0..@lanes.size { @has_lane(walk, lane) })
    and (every key, column in @tallest { is_followed(@lanes, key.0, key.1, column) })
    and @has_ledges()
}

spec fn Sheet.has_ledges(self) -> Bool {
  every key, ledges in @ledges {
    @lanes.get(key.0) is some(lane)
      and lane.flow.bands.get(key.1) is some(band)
      and are_ledges(band, ledges)
  }
}

spec fn Sheet.has_sizes(self, walk: Walk) -> Bool {
  @links.size == @blocks.size
    and @blocks.size <= walk.visits.size
    and 0 < @lanes.size <= walk.owners.size
    and every lane, owner in walk.owners { (lane < @lanes.size) == (owner < @blocks.size) }
}

// What the sheet makes of a visit. Only an empty block moves, and it stays in the same gap.
spec fn Sheet.has_block(self, walk: Walk, id: Int) -> Bool {
  opaque
  visit = walk.visits.get(id) else return false
  block = @blocks.get(id) else return false
  links = @links.get(id) else return false
  lane = @lanes.get(visit.lane) else return false
  end = visit.ending()?.end else return false
  is_linked(@lanes, block, links)
    and (block.name == visit.name
      and block.parent == visit.parent
      and block.margin == visit.sizes.margin)
    and (block.border == visit.sizes.border and block.padding == visit.sizes.padding)
    and (links.lane == visit.lane and links.end == end)
    and if visit.span() is some(known) {
      links.top.gap == lane.skipped + visit.gap_above()
        and links.bottom.gap == lane.skipped + known.bottom_edge.gap
        and block.content.y == block.frame.y + visit.sizes.top_inset()
        and block.content.height == known.content_height
        and block.frame.height
          == visit.sizes.top_inset() + known.content_height + visit.sizes.bottom_inset()
        and (known.top_edge == known.bottom_edge or block.frame.y == lane.origin + known.top)
    }
}

spec fn Sheet.has_site(self, walk: Walk, id: Int) -> Bool {
  opaque
  if not 0 <= id < min(walk.items.size, walk.visits.size) { return false }
  visit = walk.visits[id]
  site = site_of(walk.items, id, walk.page.room())
  @blocks.get(id) is some(block)
    and lies_at(block, site.spot)
    and @lanes.get(visit.lane)?.origin == site.origin
    and walk.flows.get(visit.lane) is some(flow)
    and (site.lane == flow.cursor() and site.inner_end == visit.ending()?.inner_end.mark())
    and if visit.is_stacked() { site.start == visit.gap_above() } else { site.start is none }
}

// A lane has the gaps that the walk made for it, and no others but its column's own.
spec fn Sheet.has_lane(self, walk: Walk, number: Int) -> Bool {
  opaque
  lane = @lanes.get(number) else return false
  content = walk.flows.get(number) else return false
  lane.flow.has_copy(content, lane.skipped, lane.origin)
    and if lane.fork is some(fork) {
      (number > 0 and walk.owners.get(number) == fork.column)
        and walk.visits.get(fork.column) is some(column)
        and column.parent == fork.row
        and @links.get(fork.column) is some(links)
        and lane.flow.has_column_margins(
          fork.column, column.sizes, content, lane.skipped, links.bottom.gap,
        )
        and links.top.gap == 0
        and is_forked(@lanes, @blocks, @links, lane)
    } else {
      (number == 0 and lane.skipped == 0 and lane.origin == 0 and lane.flow.start == 0)
        and lane.flow.bands.size == content.bands.size + 1
        and lane.flow.open_gap.margins.is_empty()
    }
}

proof fn starts_sheet(sheet: Sheet, walk: Walk) {
  require walk.is_valid(),
    walk.open.is_empty(),
    sheet.blocks.is_empty(),
    sheet.links.is_empty(),
    sheet.tallest.is_empty(),
    sheet.ledges.is_empty()
  require sheet.lanes.size == 1, sheet.lanes[0] == Lane { flow: sheet.lanes[0].flow }
  require walk.flows.size > 0, sheet.lanes[0].flow.extends(walk.flows[0], none, [], 0)
  require sheet.lanes[0].flow.bands.size == walk.flows[0].bands.size + 1
  claim sheet.is_start_of(walk) and walk.is_over()

  prove sheet.has_lane(walk, 0)
}

proof fn has_lane_and_row(walk: Walk, id: Int) {
  require walk.is_over(), 0 <= id < walk.visits.size

  spec visit = walk.visits[id]

  claim id < walk.items.size and visit.name == walk.items[id].name
  claim if visit.is_column() {
    0 < visit.lane < walk.flows.size and visit.parent is some(row) and walk.rows.has(row)
  }
}

// Whether the sheet's next block is this stacked one. `group_end` is its parent's `inner_end`.
spec fn Sheet.is_ready_for(self, walk: Walk, visit: Visit, span: Span, group_end: Edge?) -> Bool {
  (walk.is_over() and @is_start_of(walk))
    and (walk.visits.get(@blocks.size) == visit and visit.span() == span)
    and walk.visits.get(visit.parent else -1)?.ending()?.inner_end == group_end
}

// What's known of the next block, if it's a stacked one.
proof fn can_add_stacked(sheet: Sheet, walk: Walk) {
  spec id = sheet.blocks.size
  spec visit = walk.visits[id]
  spec site = site_of(walk.items, id, walk.page.room())

  require walk.is_over(), sheet.is_start_of(walk), id < walk.visits.size, visit.is_stacked()

  claim id < walk.items.size and sheet.links.size == id and (visit.parent else -1) < id
  claim site.inner_end == visit.ending()?.inner_end.mark() and sheet.has_ledges()
  claim walk.flows.get(visit.lane) is some(flow) and site.lane == flow.cursor()
  claim visit.span() is some(noted)
    and (noted.spaced_top is none or noted.top_edge.passed <= Size.max_items())
  claim walk.span_of(visit) is some(span)
    and sheet.lanes.get(visit.lane) is some(lane)
    and lane.skipped + span.top_edge.gap
      <= lane.skipped + span.bottom_edge.gap
      <= lane.flow.bands.size
    and span.top_edge.gap == visit.gap_above()
    and (site.spot.shape == visit.sizes.shape() and site.spot.x == visit.content_x)
    and (site.spot.height == span.content_height
      and site.origin == lane.origin
      and site.start == visit.gap_above())
    and if visit.parent is some(parent)
        and sheet.links[parent].top.gap == lane.skipped + visit.gap_above() {
          walk.starts_with_group(visit) and site.spot.top == sheet.blocks[parent].frame.y
        } else {
          (not walk.starts_with_group(visit) and site.spot.top == top_in(lane, visit, span))
            and lane.flow.has_room_for(lane.skipped + span.top_edge.gap, span.top_edge.passed)
        }

  is_settled(walk, id)
  settles_in_flow(walk, id)
  prove walk.is_in_lane(id)
  prove sheet.has_lane(walk, visit.lane)
  if not walk.starts_with_group(visit) { has_own_top(sheet, walk, id) }
  if visit.parent is some(parent) {
    is_settled(walk, parent)
    prove walk.is_in_lane(parent) and sheet.has_block(walk, parent) and sheet.has_site(walk, parent)
  }
}

// A block that isn't empty lies just where its flow left it.
proof fn lies_where_noted(sheet: Sheet, walk: Walk) {
  spec id = sheet.blocks.size
  spec visit = walk.visits[id]

  require walk.is_over(), sheet.is_start_of(walk), id < walk.visits.size, visit.is_nonempty()

  claim id < walk.items.size
    and visit.span() is some(span)
    and sheet.lanes.get(visit.lane) is some(lane)
    and spot_of(walk.items, id, walk.page.room()).top == lane.origin + span.top

  can_add_stacked(sheet, walk)
  settles_in_flow(walk, id)
  starts_with_parent(walk, id)
  prove walk.is_in_lane(id)
  if visit.parent is some(parent) { prove sheet.has_block(walk, parent) }
}

// Whether the sheet is an earlier one with one more block, which is this visit's.
spec fn Sheet.has_added(self, before: Sheet, walk: Walk) -> Bool {
  id = before.blocks.size
  visit = walk.visits.get(id) else return false
  block = @blocks.get(id) else return false
  links = @links.get(id) else return false
  (@blocks == before.blocks + [block] and @links == before.links + [links] and id < walk.items.size)
    and (block.name == visit.name and block.parent == visit.parent)
    and lies_at(block, spot_of(walk.items, id, walk.page.room()))
    and spot_of(walk.items, id, walk.page.room()).shape == visit.sizes.shape()
    and (links.lane == visit.lane and links.end == visit.ending()?.end)
}

// What's true of the blocks and lanes so far stays true when more are added.
proof fn keeps_sheet(before: Sheet, sheet: Sheet, walk: Walk) {
  require before.is_start_of(walk), before.blocks.is_prefix_of(sheet.blocks)
  require before.links.is_prefix_of(sheet.links), before.lanes.is_prefix_of(sheet.lanes)
  claim every id in 0..before.blocks.size { sheet.has_block(walk, id) }

  claim every id in 0..before.blocks.size { sheet.has_site(walk, id) }

  claim every lane in 0..before.lanes.size { sheet.has_lane(walk, lane) }
}

// Whether the last block has the edges that its flow noted. An empty one's may have moved in its
// gap.
spec fn Sheet.has_stacked_edges(self, visit: Visit) -> Bool {
  block = @blocks.last() else return false
  links = @links.last() else return false
  lane = @lanes.get(visit.lane) else return false
  span = visit.span() else return false
  (links.top.gap == lane.skipped + span.top_edge.gap
      and links.bottom.gap == lane.skipped + span.bottom_edge.gap)
    and if span.is_empty() {
      links.bottom == links.top and lane.flow.has_edge(links.top, block.frame.y)
    } else {
      links.top.passed == span.top_edge.passed and links.bottom.passed == span.bottom_edge.passed
    }
}

proof fn stacked_keeps_sheet(before: Sheet, sheet: Sheet, walk: Walk) {
  spec id = before.blocks.size
  spec visit = walk.visits[id]

  require walk.is_over(),
    before.is_start_of(walk),
    sheet.has_added(before, walk),
    visit.is_stacked()
  require sheet.lanes == before.lanes,
    identical(sheet.tallest, before.tallest),
    sheet.has_ledges(),
    sheet.has_stacked_edges(visit)

  claim sheet.is_start_of(walk)

  can_add_stacked(before, walk)
  keeps_sheet(before, sheet, walk)
  stacked_is_linked(before, sheet, walk)
  prove sheet.has_site(walk, id)
}

proof fn stacked_is_linked(before: Sheet, sheet: Sheet, walk: Walk) {
  spec id = before.blocks.size
  spec visit = walk.visits[id]

  require walk.is_over(),
    before.is_start_of(walk),
    sheet.has_added(before, walk),
    visit.is_stacked()
  require sheet.lanes == before.lanes, sheet.has_stacked_edges(visit)

  claim sheet.has_block(walk, id)

  can_add_stacked(before, walk)
  settles_in_flow(walk, id)
  prove walk.is_in_lane(id) and walk.is_in_its_flow(id) and before.has_lane(walk, visit.lane)
  if visit.span() is some(span) and not span.is_empty() { lies_where_noted(before, walk) }
}

// What's known of the next block, if it's a column.
proof fn can_add_column(sheet: Sheet, walk: Walk) {
  spec id = sheet.blocks.size
  spec visit = walk.visits[id]
  spec site = site_of(walk.items, id, walk.page.room())

  require walk.is_over(), sheet.is_start_of(walk), id < walk.visits.size, visit.is_column()

  claim id < walk.items.size and sheet.links.size == id and visit.is_left()
  claim visit.lane == sheet.lanes.size
    and walk.owners.get(visit.lane) == id
    and walk.flows.get(visit.lane)?.start == 0
  claim visit.parent is some(parent) and parent < id and sheet.has_row(walk, parent)
  claim visit.parent is some(parent) and visit.stage is :left_column(align, ending) and {
    room = sheet.blocks[parent].content
    stand = Stand {
      shape: visit.sizes.shape(),
      align,
      content: walk.flows[visit.lane].cursor(),
      row_top: room.y,
      row_height: room.height,
    }

    spot = Spot { shape: stand.shape, x: visit.content_x, top: stand.top(), height: stand.height() }
    site == Site {
      spot,
      origin: stand.origin(),
      lane: stand.content,
      start: none,
      inner_end: ending.inner_end.mark(),
      fits: stand.fits(),
    }
  }

  is_settled(walk, id)
  prove walk.is_in_lane(id) and walk.has_row(id)
  prove visit.lane >= sheet.lanes.size and walk.owners[sheet.lanes.size] >= id
  if visit.parent is some(parent) {
    row_is_on_sheet(sheet, walk, parent)
    prove sheet.has_site(walk, parent)
  }
}

// Whether a row on the sheet is empty, or else has its band just where its content is.
spec fn Sheet.has_row(self, walk: Walk, id: BlockId) -> Bool {
  row = walk.rows.get(id) else return false
  Placed { frame, content, .. } = @blocks.get(id) else return false
  lane = @lanes.get(@links.get(id)?.lane else -1) else return false
  at = row.band else return frame.height == 0 and content.height == 0 and content.y == frame.y
  lane.flow.has_row_at(lane.skipped + at, content.y, content.y + content.height)
}

proof fn row_is_on_sheet(sheet: Sheet, walk: Walk, id: BlockId) {
  require walk.is_over(), sheet.is_start_of(walk), id < sheet.blocks.size, walk.rows.has(id)
  claim sheet.has_row(walk, id)

  prove walk.has_row(id) and walk.is_in_its_flow(id) and sheet.has_lane(walk, walk.visits[id].lane)
}

proof fn column_keeps_sheet(before: Sheet, sheet: Sheet, walk: Walk) {
  spec id = before.blocks.size
  spec visit = walk.visits[id]

  require walk.is_over(), before.is_start_of(walk), sheet.has_added(before, walk), visit.is_column()
  require sheet.lanes.size == before.lanes.size + 1, before.lanes.is_prefix_of(sheet.lanes)
  require identical(sheet.ledges, before.ledges)
  require sheet.has_block(walk, id),
    sheet.has_site(walk, id),
    sheet.has_lane(walk, before.lanes.size)
  require every key, column in sheet.tallest {
    before.tallest.get(key) == column or is_followed(sheet.lanes, key.0, key.1, column)
  }

  claim sheet.is_start_of(walk)

  // The new column is given, and the earlier blocks and lanes are as they were.
  keeps_sheet(before, sheet, walk)
  prove sheet.has_sizes(walk)
}

// Whether a layout is made of a sheet that has all of a walk's blocks.
spec fn Sheet.became(self, walk: Walk, layout: Layout) -> Bool {
  walk.is_over()
    and @is_start_of(walk)
    and @blocks.size == walk.visits.size
    and layout.blocks == @blocks
    and layout.is_made_of(@links, @lanes, @tallest)
    and layout.document() == walk.items
}

proof fn finish_keeps_edges(sheet: Sheet, walk: Walk, layout: Layout) {
  require sheet.became(walk, layout)
  claim layout.has_edges()
}

proof fn finish_keeps_margins(sheet: Sheet, walk: Walk, layout: Layout) {
  require sheet.became(walk, layout)
  claim layout.has_margins()

  prove every number, lane in sheet.lanes {
    every at in 0..=lane.flow.bands.size {
      every margin in lane.flow.margins_at(at) {
        layout.has_margin(margin, Stop { lane: number, at })
      }
    }
  } by {
    lane_has_margins(sheet, walk, layout, number)
  }

  prove every id in 0..sheet.blocks.size { layout.includes_margins(id) } by {
    block_has_margins(sheet, walk, layout, id)
  }
}

proof fn lane_has_margins(sheet: Sheet, walk: Walk, layout: Layout, number: Int) {
  spec lane = sheet.lanes[number]

  require sheet.became(walk, layout), 0 <= number < sheet.lanes.size

  claim every at in 0..=lane.flow.bands.size {
    every margin in lane.flow.margins_at(at) {
      layout.has_margin(margin, Stop { lane: number, at })
    }
  } by {
    gap_has_margins(sheet, walk, layout, number, at)
  }
}

proof fn gap_has_margins(sheet: Sheet, walk: Walk, layout: Layout, number: Int, at: Int) {
  spec lane = sheet.lanes[number]

  require sheet.became(walk, layout),
    0 <= number < sheet.lanes.size,
    0 <= at <= lane.flow.bands.size

  claim every margin in lane.flow.margins_at(at) {
    layout.has_margin(margin, Stop { lane: number, at })
  }

  prove sheet.has_lane(walk, number) and walk.has_margins()
  content = walk.flows[number]
  if lane.skipped <= at <= lane.skipped + content.bands.size {
    prove every margin in content.margins_at(at - lane.skipped) {
      layout.has_margin(margin, Stop { lane: number, at })
    } by {
      prove walk.belongs(margin, number, at - lane.skipped)
      is_settled(walk, margin.block)
      prove sheet.has_block(walk, margin.block)
      if margin.side is :spacing {
        lies_between_blocks(sheet, walk, layout, margin.block, at - lane.skipped)
      }
    }
  } else if lane.fork is some(fork) {
    prove sheet.has_block(walk, fork.column) and walk.visits[fork.column].lane == number
  }
}

proof fn lies_between_blocks(sheet: Sheet, walk: Walk, layout: Layout, group: BlockId, at: Int) {
  spec lane = walk.visits[group].lane

  require sheet.became(walk, layout), group < sheet.blocks.size, lane < sheet.lanes.size
  require walk.ends_in(group, at), walk.starts_in(group, at)

  spec gap = Stop { lane, at: sheet.lanes[lane].skipped + at }

  claim any id in 0..sheet.blocks.size { layout.is_spaced(id, group, gap) }

  prove every id, visit in walk.visits {
    if visit.parent == group and visit.is_stacked() {
      (visit.is_left() and layout.gap_of(id, :top).lane == lane)
        and layout.gap_of(id, :top).at == sheet.lanes[lane].skipped + visit.gap_above()
        and layout.gap_of(id, :bottom).at == sheet.lanes[lane].skipped + visit.gap_below()
        and layout.is_nonempty_in(id, group) == (visit.gap_below() > visit.gap_above())
        and visit.is_nonempty() == (visit.gap_below() > visit.gap_above())
    } else {
      visit.parent != group or not visit.is_nonempty()
    }
  } by {
    prove sheet.has_block(walk, id) and walk.is_in_lane(id) and walk.is_in_its_flow(id)
  }
}

proof fn block_has_margins(sheet: Sheet, walk: Walk, layout: Layout, id: BlockId) {
  require sheet.became(walk, layout), id < sheet.blocks.size
  claim layout.includes_margins(id)

  prove sheet.has_block(walk, id) and walk.is_in_lane(id) and walk.is_in_its_flow(id)
  prove sheet.has_lane(walk, walk.visits[id].lane) and walk.has_margins()
}

proof fn finish_keeps_spacings(sheet: Sheet, walk: Walk, layout: Layout) {
  require sheet.became(walk, layout)
  claim layout.has_spacings()

  prove every lower in 0..sheet.blocks.size {
    every upper in 0..lower { layout.are_spaced(upper, lower) }
  } by {
    pair_is_spaced(sheet, walk, layout, upper, lower)
  }
}

proof fn pair_is_spaced(sheet: Sheet, walk: Walk, layout: Layout, upper: Int, lower: Int) {
  require sheet.became(walk, layout), 0 <= upper < lower < sheet.blocks.size
  claim layout.are_spaced(upper, lower)

  is_settled(walk, upper)
  is_settled(walk, lower)
  prove sheet.has_block(walk, upper) and sheet.has_block(walk, lower)
  prove walk.is_in_its_flow(upper) and walk.is_in_its_flow(lower)
  prove walk.are_spaced(upper, lower) and sheet.has_lane(walk, walk.visits[upper].lane)
  if walk.visits[upper].parent is some(group) { is_settled(walk, group) }
}

proof fn finish_keeps_order(sheet: Sheet, walk: Walk, layout: Layout) {
  require sheet.became(walk, layout)
  claim layout.is_in_order()

  prove every a in 0..sheet.blocks.size {
    every b in 0..sheet.blocks.size { layout.are_ordered(a, b) }
  } by {
    pair_is_ordered(sheet, walk, layout, a, b)
  }
}

// A block is inside the column that owns its lane.
proof fn is_inside_owner(walk: Walk, id: Int) {
  spec owner = walk.owners[walk.visits[id].lane]

  require walk.is_tree(), walk.has_lanes(), 0 <= id < walk.visits.size

  claim if owner >= 0 {
    owner <= id
      and every inner in owner + 1..=id { walk.items[inner].depth > walk.items[owner].depth }
  }

  decreases id

  if walk.visits[id].parent is some(parent) { is_inside_owner(walk, parent) }
}

proof fn pair_is_ordered(sheet: Sheet, walk: Walk, layout: Layout, a: Int, b: Int) {
  require sheet.became(walk, layout), 0 <= a < sheet.blocks.size, 0 <= b < sheet.blocks.size
  claim layout.are_ordered(a, b)

  is_settled(walk, a)
  is_settled(walk, b)

  // Each block is inside the column that owns its lane.
  is_inside_owner(walk, a)
  is_inside_owner(walk, b)
  prove sheet.has_block(walk, a) and sheet.has_block(walk, b)
  prove walk.is_in_lane(a)
    and walk.is_in_lane(b)
    and walk.is_in_its_flow(a)
    and walk.is_in_its_flow(b)
  prove walk.are_in_order(a, b) and sheet.has_lane(walk, walk.visits[a].lane)
}

proof fn finish_keeps_lanes(sheet: Sheet, walk: Walk, layout: Layout) {
  require sheet.became(walk, layout)
  claim layout.has_lanes()

  prove every id in 0..sheet.blocks.size { layout.is_in_lane(id) } by {
    block_is_in_lane(sheet, walk, layout, id)
  }

  prove every number, lane in sheet.lanes { layout.has_owner(number) } by {
    if lane.fork is some(fork) { prove sheet.has_block(walk, fork.column) }
  }
}

proof fn block_is_in_lane(sheet: Sheet, walk: Walk, layout: Layout, id: Int) {
  require sheet.became(walk, layout), 0 <= id < sheet.blocks.size
  claim layout.is_in_lane(id)

  visit = walk.visits[id]
  is_settled(walk, id)
  prove sheet.has_block(walk, id) and walk.is_in_lane(id) and walk.is_in_its_flow(id)
  prove sheet.has_lane(walk, visit.lane)
  if visit.parent is some(parent) { prove sheet.has_block(walk, parent) }
  if sheet.lanes[visit.lane].fork is some(fork) {
    is_settled(walk, fork.column)
    is_settled(walk, fork.row)
    prove walk.has_row(fork.column)
    prove walk.has_row(fork.row)
      and walk.is_in_its_flow(fork.row)
      and sheet.has_block(walk, fork.row)
  }
}

proof fn finish_is_exact(sheet: Sheet, walk: Walk, layout: Layout) {
  require sheet.became(walk, layout), layout.height == max(layout.foot(), 0)
  require layout.foot() == foot_of(walk.items, walk.page.room()).y()
  claim layout.is_exact(walk.page)

  prove every id in 0..sheet.blocks.size {
    is_placed(sheet.blocks[id], sheet.links[id], sheet.lanes, walk.items, id, walk.page)
  } by {
    is_settled(walk, id)
    prove sheet.has_block(walk, id) and sheet.has_site(walk, id)
  }
}
