// What holds between the steps of a walk, and why.

part of walk

// Whether the walk can take its next block. The last one that it took is still open.
pub spec fn Walk.is_ready(self) -> Bool {
  opaque
  @is_valid() and @open.size == (@items.last()?.depth else -1) + 1
}

// Whether an error says that one of these items is too large.
spec fn is_refusal(error: LayoutError, items: [Item]) -> Bool {
  error.problem is :too_large and items.get(error.block)?.name == error.name
}

// Whether the walk's blocks are nested as its items are.
spec fn Walk.is_tree(self) -> Bool {
  @items.size == @visits.size and is_nested(@items) and @has_open_items() and @has_entered_items()
}

// Whether the walk is where exact/document.stet says that it should be after its items.
spec fn Walk.is_valid(self) -> Bool {
  @is_tree()
    and @has_opened_items()
    and @has_left_items()
    and @is_at(@state())
    and @has_lanes()
    and @has_rows()
    and @has_edges()
    and @has_margins()
    and @has_held()
    and @has_empties()
    and @has_spacings()
}

spec fn Walk.state(self) -> State { after(@items, @page.room()).leave_to(@open.size) }

spec fn Visit.is_opened(self, item: Item, open: Open) -> Bool {
  (open.shape == @sizes.shape() and open.x == @content_x)
    and (if @start() is some(start) { open.mark() == start.mark() })
    and (open.spacing == @spacing and @spacing == item.style.spacing)
    and (open.seat == item.seat and open.columns == item.columns)
    and (open.aside is none) == (item.seat is none)
}

spec fn Walk.is_at(self, state: State) -> Bool {
  opaque
  state.fits
    and @flows.get(@lane_of(@open.last())) is some(flow)
    and state.cursor == flow.cursor()
    and (if @open.last() is some(id) and @rows.get(id) is some(row) { state.tally == row.tally() })
    and state.open.size == @open.size
    and every depth, id in @open { @is_open_as(id, state.open[depth]) }
}

spec fn Walk.is_open_as(self, id: BlockId, open: Open) -> Bool {
  id < min(@visits.size, @items.size)
    and @visits[id].is_opened(@items[id], open)
    and if open.aside is some(aside) {
      @visits[id].parent is some(parent)
        and @rows.get(parent) is some(row)
        and aside.tally == row.tally()
        and @flows.get(@lane_of(parent)) is some(flow)
        and aside.cursor == flow.cursor()
    }
}

// The open blocks are those that haven't been left, and each holds all that came after it.
spec fn Walk.has_open_items(self) -> Bool {
  @items.size == @visits.size
    and (every depth, id in @open {
      id < @items.size
        and @items[id].depth == depth
        and @visits[id].is_open()
        and every later in id + 1..@items.size { @items[later].depth > depth }
    })
    and every id, visit in @visits {
      @items[id].depth >= 0 and (visit.is_left() or @open.get(@items[id].depth) == id)
    }
}

spec fn Walk.has_entered_items(self) -> Bool {
  @items.size == @visits.size and every id, visit in @visits {
    item = @items[id]
    visit.name == item.name
      and visit.align() == item.seat?.align
      and is_parent(@items, id, item.depth, visit.parent)
      and is_seated(@items, item, visit.parent)
  }
}

spec fn Walk.has_opened_items(self) -> Bool {
  opaque
  @items.size == @visits.size and every id, visit in @visits {
    visit.is_opened(@items[id], opened(@items, id, @page.room()))
  }
}

spec fn Walk.has_left_items(self) -> Bool {
  opaque
  @items.size == @visits.size and every id in 0..@visits.size { @has_left_item(id) }
}

spec fn Walk.has_left_item(self, id: Int) -> Bool {
  require 0 <= id < @visits.size, id < @items.size

  Ending { inner_end, end } = @visits[id].ending() else return true
  depth = @items[id].depth
  id < end <= @items.size
    and (every inner in id + 1..end { @items[inner].depth > depth })
    and (@items.get(end)?.depth else @open.size) <= depth
    and @is_exit(@visits[id], after(@items[..end], @page.room()).leave_to(depth + 1).exit())
    and inner_end.mark() == after(@items[..end], @page.room()).leave_to(depth + 1).cursor.mark()
}

// A column has no span, but its flow stays as it was left.
spec fn Walk.is_exit(self, visit: Visit, exit: Exit) -> Bool {
  match visit.stage {
    :left_stacked(_, span, _) => is_like(span, exit)
    :left_column(_, _) => @flows.get(visit.lane) is some(flow) and exit.cursor == flow.cursor()
    :open_stacked(_) | :open_column(_) => false
  }
}

spec fn is_like(span: Span, exit: Exit) -> Bool {
  (span.top == exit.top and span.spaced_top == exit.spaced_top)
    and span.content_height == exit.height
    and span.bottom_edge.gap == exit.cursor.stops.size
}

// The depth of a block that's directly inside `parent`.
pub spec fn depth_under(items: [Item], parent: BlockId?) -> Int {
  if parent is some(id) and id < items.size { items[id].depth + 1 } else { 0 }
}

// Whether the next block may be directly inside `parent`.
spec fn Walk.is_open(self, parent: BlockId?) -> Bool {
  if parent is some(id) { id < @items.size and @open.get(@items[id].depth) == id }
}

proof fn stays_too_large(state: State, inner: Int, outer: Int) {
  require 0 <= outer <= inner
  claim state.leave_to(inner).fits or not state.leave_to(outer).fits
  decreases inner - outer

  if outer < inner { stays_too_large(state, inner, outer + 1) }
}

// Gives the last item a height.
pub spec fn with_height(items: [Item], height: Int) -> [Item] {
  item = items.last() else return []
  items[..items.size - 1] + [Item { ..item, leaf: height }]
}

// What's known of the innermost block, which is the parent of any that comes next.
proof fn is_at_parent(walk: Walk, parent: BlockId?) {
  spec state = walk.state()

  require walk.is_valid(), walk.open.last() == parent

  claim state.fits and state.page == walk.page.room() and state.open.size == walk.open.size
  claim walk.flows.get(walk.lane_of(parent)) is some(flow) and state.cursor == flow.cursor()
  claim if parent is some(id) {
    state.open.last() is some(open)
      and walk.is_open_as(id, open)
      and walk.visits[id].is_open()
      and walk.has_row(id)
      and walk.is_in_its_flow(id)
      and if walk.rows.get(id) is some(row) { state.tally == row.tally() }
  }

  claim not walk.rows.has(walk.visits.size)
}

proof fn has_parents_spacing(walk: Walk, id: BlockId) {
  spec open = walk.state().open

  require walk.is_valid(), walk.open.last() == id

  claim (open.get(open.size - 2)?.spacing else 0)
    == (walk.visits.get(walk.visits[id].parent else -1)?.spacing else 0)

  lane_is_free(walk, id)
  if walk.visits[id].parent is some(parent) { prove walk.is_open_as(parent, open[open.size - 2]) }
}

// Once every block has been left, what was noted of each is what the whole document gives it.
proof fn is_settled(walk: Walk, id: Int) {
  require walk.is_valid(), walk.open.is_empty(), 0 <= id < walk.visits.size

  spec visit = walk.visits[id]
  spec depth = walk.items[id].depth

  claim (visit.parent else -1) == parent_of(walk.items, id, depth)
  claim visit.is_opened(walk.items[id], opened(walk.items, id, walk.page.room()))
  claim walk.is_exit(visit, exit_of(walk.items, id, walk.page.room()))
  claim visit.ending() is some(Ending { inner_end, end })
    and end == end_of(walk.items, id + 1, depth)
    and inner_end.mark() == inner_end_of(walk.items, id, walk.page.room())
}
