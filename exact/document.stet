// Says where each block of a whole document lies, in numbers that have no limit. This is only for
// claims, and `lay_out` is proved to agree with it.

import ./cursor { Cursor, Exit }
import ./outline { Line }
import ./shape { Room, Shape, is_in_range, shape_of, style_fits }
import ../style { Style }

// A line of an outline whose leaves have been replaced by their heights.
pub type Row = Line<Int>

// Whether the rows are these lines, apart from what their leaves are.
pub spec fn has_outline<Leaf: Owned>(rows: [Row], lines: [Line<Leaf>]) -> Bool {
  rows.size == lines.size and every id, row in rows {
    line = lines[id]
    row.depth == line.depth
      and row.name == line.name
      and row.style == line.style
      and (row.leaf is none) == (line.leaf is none)
  }
}

// Whether no row is more than one level deeper than the one before it.
pub spec fn is_nested(rows: [Row]) -> Bool {
  every id, row in rows {
    0 <= row.depth <= if id == 0 { 0 } else { rows[id - 1].depth + 1 }
  }
}

// A block that has been entered. `x` is where its content starts, and `start` is the number of
// stops that came before it.
pub spec data Open { shape: Shape, x: Int, start: Int }

// All that the blocks so far pass on to those that follow. `open` has the innermost block last, and
// `fits` says that no size or position has been beyond the limit.
pub spec data State { page: Room, cursor: Cursor = Cursor {}, open: [Open] = [], fits: Bool = true }

pub spec fn State.room(self) -> Room {
  if @open.last() is some(parent) { parent.shape.room() } else { @page }
}

// What a block with this style would be, if it were entered next.
pub spec fn State.next(self, style: Style) -> Open {
  shape = shape_of(style, @room())
  Open {
    shape,
    x: (@open.last()?.x else 0) + shape.margin.left + shape.before(),
    start: @cursor.stops.size,
  }
}

pub spec fn State.enter(self, style: Style) -> State {
  block = @next(style)
  cursor = @cursor.enter(block.shape)
  fits = @fits and style_fits(style, @room()) and is_in_range(block.x) and cursor.fits()
  State { ..self, cursor, open: @open + [block], fits }
}

pub spec fn State.add_content(self, height: Int) -> State {
  if height == 0 { return self }
  cursor = @cursor.add_content(height)
  State { ..self, cursor, fits: @fits and is_in_range(height) and cursor.fits() }
}

// How the innermost block would be left.
pub spec fn State.exit(self) -> Exit {
  block = @open.last() else return Exit { top: 0, height: 0, cursor: @cursor }
  @cursor.leave(block.shape, block.start)
}

// Leaves blocks until only `depth` of them are open.
pub spec fn State.leave_to(self, depth: Int) -> State {
  claim result.page == @page and (@fits or not result.fits)
  claim if 0 <= depth <= @open.size { result.open == @open[..depth] }
  decreases @open.size - depth

  if not 0 <= depth < @open.size { return self }
  inside = @leave_to(depth + 1)
  State {
    ..self,
    cursor: inside.exit().cursor,
    open: @open[..depth],
    fits: inside.fits and inside.exit().fits(),
  }
}

// The state after the top edges and the content of all these rows.
pub spec fn after(rows: [Row], page: Room) -> State {
  claim result.page == page

  row = rows.last() else return State { page }
  after(rows[..rows.size - 1], page)
    .leave_to(row.depth)
    .enter(row.style)
    .add_content(row.leaf else 0)
}

pub spec fn opened(rows: [Row], id: Int, page: Room) -> Open {
  require 0 <= id < rows.size

  after(rows[..id], page).leave_to(rows[id].depth).next(rows[id].style)
}

// The first row from `from` on that's no deeper than `depth`, or else the end of the document.
pub spec fn end_of(rows: [Row], from: Int, depth: Int) -> Int {
  require 0 <= from <= rows.size
  claim from <= result <= rows.size and (result == rows.size or rows[result].depth <= depth)
  claim every i in from..result { rows[i].depth > depth }
  decreases rows.size - from

  if from == rows.size or rows[from].depth <= depth { from } else { end_of(rows, from + 1, depth) }
}

// The last of the first `count` rows that's less deep than `depth`, or else -1.
pub spec fn parent_of(rows: [Row], count: Int, depth: Int) -> Int {
  require 0 <= count <= rows.size
  claim -1 <= result < count and (result == -1 or rows[result].depth < depth)
  claim every i in result + 1..count { rows[i].depth >= depth }

  if count == 0 or rows[count - 1].depth < depth {
    count - 1
  } else {
    parent_of(rows, count - 1, depth)
  }
}

pub spec fn exit_of(rows: [Row], id: Int, page: Room) -> Exit {
  require 0 <= id < rows.size

  depth = rows[id].depth
  after(rows[..end_of(rows, id + 1, depth)], page).leave_to(depth + 1).exit()
}

// A block whose top margin merges with its parent's starts where the parent does.
pub spec fn top_of(rows: [Row], id: Int, page: Room) -> Int {
  require 0 <= id < rows.size
  decreases id

  parent = parent_of(rows, id, rows[id].depth)
  if parent >= 0 and opened(rows, parent, page).start == opened(rows, id, page).start {
    top_of(rows, parent, page)
  } else {
    exit_of(rows, id, page).top
  }
}

// Where a block lies. `x` is the left of its content, `top` is the top of its frame, and `height`
// is the height of its content.
pub spec data Spot { shape: Shape, x: Int, top: Int, height: Int }

pub spec fn spot_of(rows: [Row], id: Int, page: Room) -> Spot {
  require 0 <= id < rows.size

  Open { shape, x, .. } = opened(rows, id, page)
  Spot { shape, x, top: top_of(rows, id, page), height: exit_of(rows, id, page).height }
}

pub spec fn Spot.fits(self) -> Bool {
  is_in_range(@top)
    and is_in_range(@top + @shape.above())
    and is_in_range(@x - @shape.before())
    and is_in_range(@shape.before() + @shape.width + @shape.after())
    and is_in_range(@shape.above() + @height + @shape.below())
}

// The cursor at the foot of the page.
pub spec fn foot_of(rows: [Row], page: Room) -> Cursor {
  after(rows, page).leave_to(0).cursor.close_gap()
}

// Whether every size and position in a whole document is within the limit on lengths.
pub spec fn document_fits(rows: [Row], page: Room) -> Bool {
  after(rows, page).leave_to(0).fits
    and foot_of(rows, page).fits()
    and every id in 0..rows.size { spot_of(rows, id, page).fits() }
}

pub proof fn last_row_is_open(rows: [Row], count: Int, page: Room) {
  require is_nested(rows), 0 <= count <= rows.size
  claim after(rows[..count], page).open.size
    == if count == 0 { 0 } else { rows[count - 1].depth + 1 }
  decreases count

  if count > 0 { last_row_is_open(rows, count - 1, page) }
}

// A block is open for as long as the rows after it are deeper.
pub proof fn stays_open(rows: [Row], id: Int, count: Int, page: Room) {
  require is_nested(rows), 0 <= id < count <= rows.size
  require every inner in id + 1..count { rows[inner].depth > rows[id].depth }
  claim after(rows[..count], page).open.get(rows[id].depth) == opened(rows, id, page)
  decreases count

  last_row_is_open(rows, count - 1, page)
  if id + 1 < count { stays_open(rows, id, count - 1, page) }
}

// How a block is entered doesn't depend on the rows after it.
pub proof fn opens_as_before(rows: [Row], longer: [Row], page: Room) {
  require longer.size == rows.size + 1, longer[..rows.size] == rows
  claim every id in 0..rows.size { opened(longer, id, page) == opened(rows, id, page) }
  claim opened(longer, rows.size, page)
    == after(rows, page).leave_to(longer[rows.size].depth).next(longer[rows.size].style)
}
