// Says where each block of a whole document lies, in numbers that have no limit. This is only for
// claims, and `lay_out` is proved to agree with it.

import ./cursor { Cursor, Exit }
import ./outline { Line }
import ./shape { Room, Shape, is_in_range, shape_of, style_fits }
import ../style { Style }

// A line of an outline whose leaves have been replaced by their heights.
pub type Item = Line<Int>

// Whether the items are these lines, apart from what their leaves are.
pub spec fn has_outline<Leaf: Owned>(items: [Item], lines: [Line<Leaf>]) -> Bool {
  items.size == lines.size and every id, item in items {
    line = lines[id]
    item.depth == line.depth
      and item.name == line.name
      and item.style == line.style
      and (item.leaf is none) == (line.leaf is none)
  }
}

// Whether no item is more than one level deeper than the one before it.
pub spec fn is_nested(items: [Item]) -> Bool {
  every id, item in items {
    0 <= item.depth <= if id == 0 { 0 } else { items[id - 1].depth + 1 }
  }
}

// A block that has been entered. `x` is where its content starts, and `start` is the number of
// stops that came before it.
pub spec data Open { shape: Shape, x: Int, start: Int }

// All that the blocks so far pass on to those that follow. `open` has the innermost block last, and
// `fits` says that no size or position has been beyond the limit.
pub spec data State { page: Room, cursor: Cursor = Cursor {}, open: [Open] = [], fits: Bool = true }

pub spec fn State.room(self) -> Room {
  if @open.last() is some(parent) { parent.shape.room() } else { @page }
}

// What a block with this style would be, if it were entered next.
pub spec fn State.next(self, style: Style) -> Open {
  shape = shape_of(style, @room())
  Open {
    shape,
    x: (@open.last()?.x else 0) + shape.margin.left + shape.before(),
    start: @cursor.stops.size,
  }
}

pub spec fn State.enter(self, style: Style) -> State {
  block = @next(style)
  cursor = @cursor.enter(block.shape)
  fits = @fits and style_fits(style, @room()) and is_in_range(block.x) and cursor.fits()
  State { ..self, cursor, open: @open + [block], fits }
}

pub spec fn State.add_content(self, height: Int) -> State {
  if height == 0 { return self }
  cursor = @cursor.add_content(height)
  State { ..self, cursor, fits: @fits and is_in_range(height) and cursor.fits() }
}

// How the innermost block would be left.
pub spec fn State.exit(self) -> Exit {
  block = @open.last() else return Exit { top: 0, height: 0, cursor: @cursor }
  @cursor.leave(block.shape, block.start)
}

// Leaves blocks until only `depth` of them are open.
pub spec fn State.leave_to(self, depth: Int) -> State {
  claim result.page == @page and (@fits or not result.fits)
  claim if 0 <= depth <= @open.size { result.open == @open[..depth] }
  decreases @open.size - depth

  if not 0 <= depth < @open.size { return self }
  inside = @leave_to(depth + 1)
  State {
    ..self,
    cursor: inside.exit().cursor,
    open: @open[..depth],
    fits: inside.fits and inside.exit().fits(),
  }
}

// The state after the top edges and the content of all these items.
pub spec fn after(items: [Item], page: Room) -> State {
  claim result.page == page

  item = items.last() else return State { page }
  after(items[..items.size - 1], page)
    .leave_to(item.depth)
    .enter(item.style)
    .add_content(item.leaf else 0)
}

pub spec fn opened(items: [Item], id: Int, page: Room) -> Open {
  require 0 <= id < items.size

  after(items[..id], page).leave_to(items[id].depth).next(items[id].style)
}

// The first item from `from` on that's no deeper than `depth`, or else the end of the document.
pub spec fn end_of(items: [Item], from: Int, depth: Int) -> Int {
  require 0 <= from <= items.size
  claim from <= result <= items.size and (result == items.size or items[result].depth <= depth)
  claim every i in from..result { items[i].depth > depth }
  decreases items.size - from

  if from == items.size or items[from].depth <= depth {
    from
  } else {
    end_of(items, from + 1, depth)
  }
}

// The last of the first `count` items that's less deep than `depth`, or else -1.
pub spec fn parent_of(items: [Item], count: Int, depth: Int) -> Int {
  require 0 <= count <= items.size
  claim -1 <= result < count and (result == -1 or items[result].depth < depth)
  claim every i in result + 1..count { items[i].depth >= depth }

  if count == 0 or items[count - 1].depth < depth {
    count - 1
  } else {
    parent_of(items, count - 1, depth)
  }
}

pub spec fn exit_of(items: [Item], id: Int, page: Room) -> Exit {
  require 0 <= id < items.size

  depth = items[id].depth
  after(items[..end_of(items, id + 1, depth)], page).leave_to(depth + 1).exit()
}

// A block whose top margin merges with its parent's starts where the parent does.
pub spec fn top_of(items: [Item], id: Int, page: Room) -> Int {
  require 0 <= id < items.size
  decreases id

  parent = parent_of(items, id, items[id].depth)
  if parent >= 0 and opened(items, parent, page).start == opened(items, id, page).start {
    top_of(items, parent, page)
  } else {
    exit_of(items, id, page).top
  }
}

// Where a block lies. `x` is the left of its content, `top` is the top of its frame, and `height`
// is the height of its content.
pub spec data Spot { shape: Shape, x: Int, top: Int, height: Int }

pub spec fn spot_of(items: [Item], id: Int, page: Room) -> Spot {
  require 0 <= id < items.size

  Open { shape, x, .. } = opened(items, id, page)
  Spot { shape, x, top: top_of(items, id, page), height: exit_of(items, id, page).height }
}

pub spec fn Spot.fits(self) -> Bool {
  is_in_range(@top)
    and is_in_range(@top + @shape.above())
    and is_in_range(@x - @shape.before())
    and is_in_range(@shape.before() + @shape.width + @shape.after())
    and is_in_range(@shape.above() + @height + @shape.below())
}

// The cursor at the foot of the page.
pub spec fn foot_of(items: [Item], page: Room) -> Cursor {
  after(items, page).leave_to(0).cursor.close_gap()
}

// Whether every size and position in a whole document is within the limit on lengths.
pub spec fn document_fits(items: [Item], page: Room) -> Bool {
  after(items, page).leave_to(0).fits
    and foot_of(items, page).fits()
    and every id in 0..items.size { spot_of(items, id, page).fits() }
}

pub proof fn last_item_is_open(items: [Item], count: Int, page: Room) {
  require is_nested(items), 0 <= count <= items.size
  claim after(items[..count], page).open.size
    == if count == 0 { 0 } else { items[count - 1].depth + 1 }
  decreases count

  if count > 0 { last_item_is_open(items, count - 1, page) }
}

// A block is open for as long as the items after it are deeper.
pub proof fn stays_open(items: [Item], id: Int, count: Int, page: Room) {
  require is_nested(items), 0 <= id < count <= items.size
  require every inner in id + 1..count { items[inner].depth > items[id].depth }
  claim after(items[..count], page).open.get(items[id].depth) == opened(items, id, page)
  decreases count

  last_item_is_open(items, count - 1, page)
  if id + 1 < count { stays_open(items, id, count - 1, page) }
}

// How a block is entered doesn't depend on the items after it.
pub proof fn opens_as_before(items: [Item], longer: [Item], page: Room) {
  require longer.size == items.size + 1, longer[..items.size] == items
  claim every id in 0..items.size { opened(longer, id, page) == opened(items, id, page) }
  claim opened(longer, items.size, page)
    == after(items, page).leave_to(longer[items.size].depth).next(longer[items.size].style)
}
