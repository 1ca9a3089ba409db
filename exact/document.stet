// Says where each block of a whole document lies, in numbers that have no limit. This is only for
// claims, and `lay_out` is proved to agree with it.

import ./column { Stand, Tally }
import ./cursor { Cursor, Exit, Mark }
import ./ledge { ledge_above }
import ./outline { Line }
import ./shape { Room, Shape, is_in_range, shape_of, style_fits }
import ./division { Division }
import ../style { Style }
import ../tree { Seat }

// A line of an outline whose leaves have been replaced by their heights.
pub type Item = Line<Int>

// Whether the items are these lines, apart from what their leaves are.
pub spec fn has_outline<Leaf: Owned>(items: [Item], lines: [Line<Leaf>]) -> Bool {
  items.size == lines.size and every id, item in items {
    line = lines[id]
    item.depth == line.depth
      and item.name == line.name
      and item.style == line.style
      and item.seat == line.seat
      and item.columns == line.columns
      and (item.leaf is none) == (line.leaf is none)
  }
}

// Whether no item is more than one level deeper than the one before it.
pub spec fn is_nested(items: [Item]) -> Bool {
  every id, item in items {
    0 <= item.depth <= if id == 0 { 0 } else { items[id - 1].depth + 1 }
  }
}

// A block that has been entered. `x` is where its content starts, and `start` and `merged` count
// the stops and the open margins that came before it. A column starts a cursor of its own, and
// `aside` keeps its row's.
pub spec data Open {
  shape: Shape,
  x: Int,
  start: Int,
  merged: Int,
  spacing: Int,
  columns: [Style] = [],
  seat: Seat? = none,
  aside: Aside? = none,
}

pub spec data Aside { cursor: Cursor, tally: Tally }

pub spec fn Open.mark(self) -> Mark { Mark { stops: @start, merged: @merged } }

pub spec fn Open.division(self) -> Division {
  Division { styles: @columns, room: @shape.room(), x: @x }
}

// All that the blocks so far pass on to those that follow. `open` has the innermost block last, and
// `fits` says that no size or position has been beyond the limit. The tally only matters while that
// block is a row.
pub spec data State {
  page: Room,
  cursor: Cursor = Cursor {},
  tally: Tally = Tally {},
  open: [Open] = [],
  fits: Bool = true,
}

pub spec fn State.room(self) -> Room {
  if @open.last() is some(parent) { parent.shape.room() } else { @page }
}

// What a block would be, if it were entered next.
pub spec fn State.next(self, item: Item) -> Open {
  if item.seat is some(seat) and @open.last() is some(row) {
    (shape, x) = (row.division().shape(seat.index), row.division().content_x(seat.index))
    aside = Aside { cursor: @cursor, tally: @tally }
    return Open { shape, x, start: 0, merged: 0, spacing: item.style.spacing, seat, aside }
  }

  shape = shape_of(item.style, @room())
  Open {
    shape,
    x: (@open.last()?.x else 0) + shape.margin.left + shape.before(),
    start: @cursor.stops.size,
    merged: @cursor.margins.size,
    spacing: item.style.spacing,
    columns: item.columns,
  }
}

pub spec fn State.enter(self, item: Item) -> State {
  block = @next(item)
  if block.seat is not none {
    return State { ..self, cursor: Cursor {}, open: @open + [block] }
  }

  cursor = @cursor.enter(block.shape)
  fits = @fits and style_fits(item.style, @room()) and is_in_range(block.x) and cursor.fits()
  entered = State { ..self, cursor, open: @open + [block], fits }
  if block.columns.is_empty() { return entered }
  State { ..entered, tally: Tally {}, fits: fits and block.division().fits() }
}

pub spec fn State.add_content(self, height: Int) -> State {
  if height == 0 { return self }
  cursor = @cursor.add_content(height)
  State { ..self, cursor, fits: @fits and is_in_range(height) and cursor.fits() }
}

// How the innermost block would be left. A column has no place of its own yet, so it only has the
// cursor that passed its blocks.
pub spec fn State.exit(self) -> Exit {
  block = @open.last() else return Exit { top: 0, height: 0, cursor: @cursor }
  if block.seat is not none { return Exit { top: 0, height: 0, cursor: @cursor } }
  inside = if block.columns.is_empty() { @cursor } else { @tally.pass(block.shape, @cursor) }
  exit = inside.leave(block.shape, block.start)

  // Unless it's empty, its parent's spacing is held below it.
  spacing = @open.get(@open.size - 2)?.spacing else 0
  if exit.cursor.stops.size == block.start { return exit }
  Exit { ..exit, cursor: exit.cursor.hold(spacing) }
}

// Leaves the innermost block.
pub spec fn State.leave(self) -> State {
  block = @open.last() else return self
  open = @open[..@open.size - 1]
  if block.aside is some(row) {
    return State { ..self, cursor: row.cursor, tally: row.tally.add(block.shape, @cursor), open }
  }

  columns_fit = block.columns.is_empty()
    or (is_in_range(@tally.height(block.shape)) and @tally.pass(block.shape, @cursor).fits())
  State { ..self, cursor: @exit().cursor, open, fits: @fits and columns_fit and @exit().fits() }
}

// Leaves blocks until only `depth` of them are open.
pub spec fn State.leave_to(self, depth: Int) -> State {
  claim result.page == @page and (@fits or not result.fits)
  claim if 0 <= depth <= @open.size { result.open == @open[..depth] }
  decreases @open.size - depth

  if 0 <= depth < @open.size { @leave_to(depth + 1).leave() } else { self }
}

// The state after the top edges and the content of all these items.
pub spec fn after(items: [Item], page: Room) -> State {
  claim result.page == page

  item = items.last() else return State { page }
  after(items[..items.size - 1], page)
    .leave_to(item.depth)
    .enter(item)
    .add_content(item.leaf else 0)
}

pub spec fn opened(items: [Item], id: Int, page: Room) -> Open {
  require 0 <= id < items.size

  after(items[..id], page).leave_to(items[id].depth).next(items[id])
}

// The first item from `from` on that's no deeper than `depth`, or else the end of the document.
pub spec fn end_of(items: [Item], from: Int, depth: Int) -> Int {
  require 0 <= from <= items.size
  claim from <= result <= items.size and (result == items.size or items[result].depth <= depth)
  claim every i in from..result { items[i].depth > depth }
  decreases items.size - from

  if from == items.size or items[from].depth <= depth {
    from
  } else {
    end_of(items, from + 1, depth)
  }
}

// The last of the first `count` items that's less deep than `depth`, or else -1.
pub spec fn parent_of(items: [Item], count: Int, depth: Int) -> Int {
  require 0 <= count <= items.size
  claim -1 <= result < count and (result == -1 or items[result].depth < depth)
  claim every i in result + 1..count { items[i].depth >= depth }

  if count == 0 or items[count - 1].depth < depth {
    count - 1
  } else {
    parent_of(items, count - 1, depth)
  }
}

pub spec fn exit_of(items: [Item], id: Int, page: Room) -> Exit {
  require 0 <= id < items.size

  depth = items[id].depth
  after(items[..end_of(items, id + 1, depth)], page).leave_to(depth + 1).exit()
}

// How much had been passed at the end of all that a block holds.
pub spec fn inner_end_of(items: [Item], id: Int, page: Room) -> Mark {
  require 0 <= id < items.size

  depth = items[id].depth
  after(items[..end_of(items, id + 1, depth)], page).leave_to(depth + 1).cursor.mark()
}

// Where a block lies. `x` is the left of its content, `top` is the top of its frame, and `height`
// is the height of its content.
pub spec data Spot { shape: Shape, x: Int, top: Int, height: Int }

// A block's spot, and what its children need to know. Their cursor counts from `origin` and ends up
// as `lane`, and one whose `start` is the same has its top margin in the same gap. `fits` is about
// a column's insides.
pub spec data Site {
  spot: Spot,
  origin: Int,
  lane: Cursor,
  start: Int?,
  inner_end: Mark,
  fits: Bool = true,
}

// Places a block that was entered and left like this, in its parent. `page` has passed every block.
pub spec fn site_in(parent: Site?, own: Open, inner_end: Mark, exit: Exit, page: Cursor) -> Site {
  Open { shape, x, start, .. } = own
  if own.seat is some(seat) and parent?.spot is some(row) {
    row_top = row.top + row.shape.above()
    stand = Stand {
      shape,
      align: seat.align,
      content: exit.cursor,
      row_top,
      row_height: row.height,
    }

    spot = Spot { shape, x, top: stand.top(), height: stand.height() }
    return Site {
      spot,
      origin: stand.origin(),
      lane: exit.cursor,
      start: none,
      inner_end,
      fits: stand.fits(),
    }
  }

  // A block whose top margin merges with its parent's starts where the parent does.
  (origin, lane) = (parent?.origin else 0, parent?.lane else page)
  top = if parent is some(outer) and outer.start == start {
    outer.spot.top
  } else {
    own_top(own, inner_end, exit, parent?.inner_end else inner_end, origin, lane)
  }

  Site { spot: Spot { shape, x, top, height: exit.height }, origin, lane, start, inner_end }
}

// The top of any other stacked block. `group_end` is its parent's `inner_end`.
pub spec fn own_top(
  own: Open,
  inner_end: Mark,
  exit: Exit,
  group_end: Mark,
  origin: Int,
  lane: Cursor,
) -> Int {
  // An empty block lies below a spacing if anything but empty blocks follows it in its parent.
  (top, mark) = if exit.spaced_top is some(spaced) and group_end.stops != inner_end.stops {
    (origin + spaced, Mark { ..inner_end, merged: inner_end.merged + 1 })
  } else {
    (origin + exit.top, inner_end)
  }

  is_blank =
    exit.cursor.stops.size == own.start and inner_end == own.mark() and own.shape.margin.bottom == 0
  if is_blank and not is_in_range(top) { ledge_above(lane, origin, mark) } else { top }
}

pub spec fn site_of(items: [Item], id: Int, page: Room) -> Site {
  require 0 <= id < items.size
  claim result.spot.shape == opened(items, id, page).shape
    and result.spot.x == opened(items, id, page).x
  decreases id

  parent = parent_of(items, id, items[id].depth)
  outer: Site? = if parent >= 0 { site_of(items, parent, page) } else { none }
  (own, exit) = (opened(items, id, page), exit_of(items, id, page))
  site_in(outer, own, inner_end_of(items, id, page), exit, after(items, page).leave_to(0).cursor)
}

pub spec fn spot_of(items: [Item], id: Int, page: Room) -> Spot {
  require 0 <= id < items.size

  site_of(items, id, page).spot
}

pub spec fn Spot.fits(self) -> Bool {
  is_in_range(@top)
    and is_in_range(@top + @shape.above())
    and is_in_range(@x - @shape.before())
    and is_in_range(@shape.before() + @shape.width + @shape.after())
    and is_in_range(@shape.above() + @height + @shape.below())
}

// The cursor at the foot of the page.
pub spec fn foot_of(items: [Item], page: Room) -> Cursor {
  after(items, page).leave_to(0).cursor.close_gap()
}

// Whether every size and position in a whole document is within the limit on lengths.
pub spec fn document_fits(items: [Item], page: Room) -> Bool {
  after(items, page).leave_to(0).fits
    and foot_of(items, page).fits()
    and every id in 0..items.size {
      spot_of(items, id, page).fits() and site_of(items, id, page).fits
    }
}

pub proof fn last_item_is_open(items: [Item], count: Int, page: Room) {
  require is_nested(items), 0 <= count <= items.size
  claim after(items[..count], page).open.size
    == if count == 0 { 0 } else { items[count - 1].depth + 1 }
  decreases count

  if count > 0 { last_item_is_open(items, count - 1, page) }
}

// A block is open for as long as the items after it are deeper.
pub proof fn stays_open(items: [Item], id: Int, count: Int, page: Room) {
  require is_nested(items), 0 <= id < count <= items.size
  require every inner in id + 1..count { items[inner].depth > items[id].depth }
  claim after(items[..count], page).open.get(items[id].depth) == opened(items, id, page)
  decreases count

  last_item_is_open(items, count - 1, page)
  if id + 1 < count { stays_open(items, id, count - 1, page) }
}

// How a block is entered doesn't depend on the items after it.
pub proof fn opens_as_before(items: [Item], longer: [Item], page: Room) {
  require longer.size == items.size + 1, longer[..items.size] == items
  claim every id in 0..items.size { opened(longer, id, page) == opened(items, id, page) }
  claim opened(longer, items.size, page)
    == after(items, page).leave_to(longer[items.size].depth).next(longer[items.size])
}
