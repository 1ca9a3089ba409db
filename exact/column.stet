// Says how a column stands in its row, in numbers that have no limit. This is only for claims, and
// row.stet and passage.stet are proved to agree with it.

import ./cursor { Cursor }
import ./shape { Shape, is_in_range }
import ../style { Align }

pub spec fn outer_height(shape: Shape, content: Int) -> Int {
  shape.margin.top + shape.above() + content + shape.below() + shape.margin.bottom
}

// The height of a column's content box, once it has grown to fill a row of this height.
pub spec fn grown_height(shape: Shape, content: Cursor, row_height: Int) -> Int {
  max(shape.height.used(content.reach()), shape.height.used(row_height - outer_height(shape, 0)))
}

// The height of the tallest of a row's columns so far, and whether all would be empty in a row that
// has no height.
pub spec data Tally { tallest: Int? = none, are_columns_empty: Bool = true }

// Counts another column, all of whose blocks `content` has passed.
pub spec fn Tally.add(self, shape: Shape, content: Cursor) -> Tally {
  opaque
  height = outer_height(shape, shape.height.used(content.reach()))
  is_empty = content.stops.is_empty()
    and shape.above() + grown_height(shape, content, 0) + shape.below() == 0
  Tally {
    tallest: max(@tallest else height, height),
    are_columns_empty: @are_columns_empty and is_empty,
  }
}

// The height of the row's content.
pub spec fn Tally.height(self, row: Shape) -> Int { row.height.used(@tallest else 0) }

// Moves a cursor past the columns. It stays where it is if the row is empty.
pub spec fn Tally.pass(self, row: Shape, cursor: Cursor) -> Cursor {
  opaque
  if @are_columns_empty and row.above() + @height(row) + row.below() == 0 { return cursor }
  cursor.close_gap().step(@height(row))
}

// `content` has passed all that the column holds, starting from 0. The last two are the top and the
// height of the row's content.
pub spec data Stand { shape: Shape, align: Align, content: Cursor, row_top: Int, row_height: Int }

// The top of the column's frame.
pub spec fn Stand.top(self) -> Int { @row_top + @shape.margin.top }

// The height of the column's content box, once it has grown.
pub spec fn Stand.height(self) -> Int { grown_height(@shape, @content, @row_height) }

// Where all that the column holds starts.
pub spec fn Stand.origin(self) -> Int {
  spare = max(@height() - @content.reach(), 0)
  @top() + @shape.above() + match @align {
    :top => 0
    :middle => spare / 2
    :bottom => spare
  }
}

// Whether every position on the way through the column is within the limit on lengths.
pub spec fn Stand.fits(self) -> Bool {
  opaque
  bottom = @top() + @shape.above() + @height() + @shape.below()
  is_in_range(@height())
    and is_in_range(@top())
    and is_in_range(bottom)
    and is_in_range(bottom + @shape.margin.bottom)
    and is_in_range(@row_top + @row_height)
    and is_in_range(@origin())
    and is_in_range(@origin() + @content.reach())
    and every stop in @content.stops { is_in_range(@origin() + stop) }
}
