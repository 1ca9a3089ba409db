// What holds between the steps of a walk, and why.

part of walk

// Whether the walk can take its next block. The last one that it took is still open.
pub spec fn Walk.is_ready(self) -> Bool {
  opaque
  @is_valid() and @open.size == (@items.last()?.depth else -1) + 1
}

// Whether an error says that one of these items is too large.
spec fn is_refusal(error: LayoutError, items: [Item]) -> Bool {
  error.problem is :too_large and items.get(error.block)?.name == error.name
}

// Whether the walk is where exact/document.stet says that it should be after its items.
spec fn Walk.is_valid(self) -> Bool {
  @items.size == @visits.size
    and is_nested(@items)
    and @has_open_items()
    and @has_entered_items()
    and @has_left_items()
    and @is_at(@state())
    and @has_edges()
    and @has_margins()
}

spec fn Walk.state(self) -> State { after(@items, @page.room()).leave_to(@open.size) }

spec fn Visit.opened(self) -> Open {
  Open { shape: @sizes.shape(), x: @content_x, start: @gap_above }
}

spec fn Walk.is_at(self, state: State) -> Bool {
  state.fits
    and state.cursor == @flows[0].cursor()
    and state.open.size == @open.size
    and every depth, id in @open {
      id < @visits.size and state.open[depth] == @visits[id].opened()
    }
}

// The open blocks are those that haven't been left, and each holds all that came after it.
spec fn Walk.has_open_items(self) -> Bool {
  @items.size == @visits.size
    and (every depth, id in @open {
      id < @items.size
        and @items[id].depth == depth
        and @visits[id].exit is none
        and every later in id + 1..@items.size { @items[later].depth > depth }
    })
    and every id, visit in @visits {
      @items[id].depth >= 0 and (visit.exit is not none or @open.get(@items[id].depth) == id)
    }
}

spec fn Walk.has_entered_items(self) -> Bool {
  @items.size == @visits.size and every id, visit in @visits {
    visit.name == @items[id].name
      and is_parent(@items, id, @items[id].depth, visit.parent)
      and visit.opened() == opened(@items, id, @page.room())
  }
}

spec fn Walk.has_left_items(self) -> Bool {
  @items.size == @visits.size and every id, visit in @visits {
    if visit.exit is some((some(span), end)) {
      depth = @items[id].depth
      id < end <= @items.size
        and (every inner in id + 1..end { @items[inner].depth > depth })
        and (@items.get(end)?.depth else @open.size) <= depth
        and is_like(span, after(@items[..end], @page.room()).leave_to(depth + 1).exit())
    }
  }
}

spec fn is_like(span: Span, exit: Exit) -> Bool {
  span.top == exit.top
    and span.content_height == exit.height
    and span.bottom_edge.gap == exit.cursor.stops.size
}

// The depth of a block that's directly inside `parent`.
pub spec fn depth_under(items: [Item], parent: BlockId?) -> Int {
  if parent is some(id) and id < items.size { items[id].depth + 1 } else { 0 }
}

// Whether the next block may be directly inside `parent`.
spec fn Walk.is_open(self, parent: BlockId?) -> Bool {
  if parent is some(id) { id < @items.size and @open.get(@items[id].depth) == id }
}

proof fn stays_too_large(state: State, inner: Int, outer: Int) {
  require 0 <= outer <= inner
  claim state.leave_to(inner).fits or not state.leave_to(outer).fits
  decreases inner - outer

  if outer < inner { stays_too_large(state, inner, outer + 1) }
}

// Gives the last item a height.
pub spec fn with_height(items: [Item], height: Int) -> [Item] {
  item = items.last() else return []
  items[..items.size - 1] + [Item { ..item, leaf: height }]
}

// Once every block has been left, what was noted of each is what the whole document gives it.
proof fn is_settled(walk: Walk, id: Int) {
  require walk.is_valid(), walk.open.is_empty(), 0 <= id < walk.visits.size

  spec visit = walk.visits[id]
  spec depth = walk.items[id].depth

  claim (visit.parent else -1) == parent_of(walk.items, id, depth)
  claim visit.exit is some((some(span), end))
    and end == end_of(walk.items, id + 1, depth)
    and is_like(span, exit_of(walk.items, id, walk.page.room()))
}

proof fn enter_keeps_valid(before: Walk, walk: Walk, item: Item) {
  spec id = before.items.size
  spec entered = before.state().enter(item.style)

  require before.is_valid(), walk.page == before.page
  require walk.items == before.items + [item], item.depth == before.open.size, item.leaf is none
  require walk.open.size == item.depth + 1,
    walk.open[..item.depth] == before.open,
    walk.open[item.depth] == id
  require walk.visits.size == id + 1, walk.visits[..id] == before.visits
  require walk.visits[id].name == item.name, walk.visits[id].exit is none
  require is_parent(before.items, id, item.depth, walk.visits[id].parent)
  require walk.visits[id].opened() == before.state().next(item.style)
  require entered.fits, walk.flows[0].cursor() == entered.cursor

  require walk.has_edges(), walk.has_margins()

  claim walk.is_ready()

  prove walk.items[..id] == before.items
  prove walk.state() == entered
  prove walk.has_open_items()
}
