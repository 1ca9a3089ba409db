// Says how a column stands in its row, in numbers that have no limit. This is only for claims, and
// passage.stet is proved to agree with it.

import ./cursor { Cursor }
import ./shape { Shape, is_in_range }
import ../style { Align }

pub spec fn outer_height(shape: Shape, content: Int) -> Int {
  shape.margin.top + shape.above() + content + shape.below() + shape.margin.bottom
}

// `content` has passed all that the column holds, starting from 0. The last two are the top and the
// height of the row's content.
pub spec data Stand { shape: Shape, align: Align, content: Cursor, row_top: Int, row_height: Int }

// The top of the column's frame.
pub spec fn Stand.top(self) -> Int { @row_top + @shape.margin.top }

// The height of the column's content box, once it has grown.
pub spec fn Stand.height(self) -> Int {
  before = @shape.height.used(@content.reach())
  max(before, @shape.height.used(@row_height - outer_height(@shape, 0)))
}

// Where all that the column holds starts.
pub spec fn Stand.origin(self) -> Int {
  spare = max(@height() - @content.reach(), 0)
  @top() + @shape.above() + match @align {
    :top => 0
    :middle => spare / 2
    :bottom => spare
  }
}

// Whether every position on the way through the column is within the limit on lengths.
pub spec fn Stand.fits(self) -> Bool {
  opaque
  bottom = @top() + @shape.above() + @height() + @shape.below()
  is_in_range(@height())
    and is_in_range(@top())
    and is_in_range(bottom)
    and is_in_range(bottom + @shape.margin.bottom)
    and is_in_range(@row_top + @row_height)
    and is_in_range(@origin())
    and is_in_range(@origin() + @content.reach())
    and every stop in @content.stops { is_in_range(@origin() + stop) }
}
