// Says when a document deserves to be refused as too large. This is only for claims.

import ./document { Row, after, document_fits, has_outline, opened }
import ./outline { Line }
import ./shape { Room }
import ../units { Length, max_length }

spec data Start { rows: [Row] }

// Whether a size or a position goes beyond the limit somewhere, with the heights that `measure`
// gives.
pub spec fn is_too_large<Leaf: Owned, E>(
  lines: [Line<Leaf>],
  page: Room,
  measure: fn(Leaf, Length) -> Int fails E,
) -> Bool {
  opaque
  any start: Start {
    is_start_of(start.rows, lines, page, measure) and goes_too_far(start.rows, lines, page)
  }
}

// Whether the rows are the first of the lines, with each leaf measured at its own width.
pub spec fn is_start_of<Leaf: Owned, E>(
  rows: [Row],
  lines: [Line<Leaf>],
  page: Room,
  measure: fn(Leaf, Length) -> Int fails E,
) -> Bool {
  rows.size <= lines.size and has_outline(rows, lines[..rows.size]) and every id, row in rows {
    if lines[id].leaf is some(leaf) {
      width = opened(rows, id, page).shape.width
      0 <= width <= max_length and measure(leaf, width) returns height and row.leaf == height
    }
  }
}

// Whether the limit has been passed by the time that the next block is entered, or the page ends.
pub spec fn goes_too_far<Leaf: Owned>(rows: [Row], lines: [Line<Leaf>], page: Room) -> Bool {
  next = lines.get(rows.size) else return not document_fits(rows, page)
  not after(rows, page).leave_to(next.depth).enter(next.style).fits
}

pub proof fn shows_too_large<Leaf: Owned, E>(
  rows: [Row],
  lines: [Line<Leaf>],
  page: Room,
  measure: fn(Leaf, Length) -> Int fails E,
) {
  require is_start_of(rows, lines, page, measure)
  claim if goes_too_far(rows, lines, page) or not after(rows, page).fits {
    is_too_large(lines, page, measure)
  }
}
