// Says when a document deserves to be refused as too large. This is only for claims.

import ./document { Item, after, document_fits, has_outline, opened }
import ./outline { Line }
import ./shape { Room }
import ../units { Length, max_length }

spec data Start { items: [Item] }

// Whether a size or a position goes beyond the limit somewhere, with the heights that `measure`
// gives.
pub spec fn is_too_large<Leaf: Owned, E>(
  lines: [Line<Leaf>],
  page: Room,
  measure: fn(Leaf, Length) -> Int fails E,
) -> Bool {
  opaque
  any start: Start {
    is_start_of(start.items, lines, page, measure) and goes_too_far(start.items, lines, page)
  }
}

// Whether the items are the first of the lines, with each leaf measured at its own width.
pub spec fn is_start_of<Leaf: Owned, E>(
  items: [Item],
  lines: [Line<Leaf>],
  page: Room,
  measure: fn(Leaf, Length) -> Int fails E,
) -> Bool {
  items.size <= lines.size and has_outline(items, lines[..items.size]) and every id, item in items {
    if lines[id].leaf is some(leaf) {
      width = opened(items, id, page).shape.width
      0 <= width <= max_length and measure(leaf, width) returns height and item.leaf == height
    }
  }
}

// Whether the limit has been passed by the time that the next block is entered, or the page ends.
pub spec fn goes_too_far<Leaf: Owned>(items: [Item], lines: [Line<Leaf>], page: Room) -> Bool {
  next = lines.get(items.size) else return not document_fits(items, page)
  Line { depth, name, style, seat, columns, .. } = next
  not after(items, page)
    .leave_to(depth)
    .enter(Item { depth, name, style, leaf: none, seat, columns }).fits
}

pub proof fn shows_too_large<Leaf: Owned, E>(
  items: [Item],
  lines: [Line<Leaf>],
  page: Room,
  measure: fn(Leaf, Length) -> Int fails E,
) {
  require is_start_of(items, lines, page, measure)
  claim if goes_too_far(items, lines, page) or not after(items, page).fits {
    is_too_large(lines, page, measure)
  }
}
