// Checks on random documents that every distance is explained, which is rule 4 in NOTES.md.

import blockflow { Band, BlockId, Layout, Margin, Side, lay_out }
import ./documents { for_documents, measure }
import ./helpers { merged }
import ./relations { are_side_by_side, columns_of, comes_before, is_within }

pub fn expect_gaps_add_up(layout: Layout, columns: [BlockId]) {
  whole = layout.bands()
  end = whole.last()?.bottom else 0
  expect_path(whole, 0, end)
  expect layout.height == max(end, 0)

  for upper, above in layout.blocks {
    for lower, below in layout.blocks {
      bands = layout.between(upper, lower)
      is_above = comes_before(layout, (upper, :bottom), (lower, :top))
      expect (bands is not none)
        == (is_above and not are_side_by_side(layout, columns, upper, lower))
      found = bands else continue
      expect_path(found, above.frame.bottom(), below.frame.y)

      // The page's own bands only go through one column of each row.
      if not columns.any(each => is_within(layout, upper, each) or is_within(layout, lower, each)) {
        expect_parts_of_page(whole, found)
      }

      if above.frame.height > 0 and below.frame.height > 0 {
        expect_margins_are_named(layout, columns, upper, lower, found)
      }
    }
  }
}

// Expects the bands to lead from `top` to `bottom`, and each gap to be as tall as its margins say.
pub fn expect_path(bands: [Band], top: Int, bottom: Int) {
  var y = top
  for band in bands {
    expect band.top == y
    if band.cause is :margins(gap) { expect merged(gap.margins) == band.size() }
    if band.cause is :rest_of_gap(gap, passed) {
      expect merged(gap.margins) - merged(gap.margins[..passed]) == band.size()
    }

    y = band.bottom
  }

  expect y == bottom
}

// Expects each band between two blocks to be one of the page's, or a part of one of its gaps.
fn expect_parts_of_page(whole: [Band], bands: [Band]) {
  for band in bands {
    match band.cause {
      :margins(part) | :rest_of_gap(part, _) => {
        expect not part.margins.is_empty()
        expect whole.any(
          each => each.cause is :margins(gap)
            and gap.margins.first_items(part.margins.size) == part.margins
        )
      }
      else => expect whole.has(band)
    }
  }
}

// Expects the bands to name every margin from the bottom of `upper` to the top of `lower`, apart
// from those in columns that hold neither.
fn expect_margins_are_named(
  layout: Layout,
  columns: [BlockId],
  upper: BlockId,
  lower: BlockId,
  bands: [Band],
) {
  aside = columns.filter(
    each => not is_within(layout, upper, each) and not is_within(layout, lower, each)
  )
  for id, block in layout.blocks {
    if aside.any(column => is_within(layout, id, column)) { continue }
    for side in Side.all {
      size = if side is :top { block.margin.top } else { block.margin.bottom }
      is_outside = comes_before(layout, (id, side), (upper, :bottom))
        or comes_before(layout, (lower, :top), (id, side))
      if size == 0 or is_outside { continue }
      margin = Margin { block: id, side: if side is :top { :top } else { :bottom }, size }
      expect bands.any(band => band.cause is :margins(gap) and gap.margins.has(margin))
    }
  }
}

test "what's named for a gap adds up to the distance between the rectangles" (seed: u64) {
  for_documents(
    seed,
    (root, page) => expect_gaps_add_up(lay_out(root, page, measure), columns_of(root)),
  )
}
