// Runs the other files' checks on documents with values from the whole range of each type.

import blockflow { Block, LayoutError, Length, Space, lay_out }
import ./distances { expect_gaps_add_up }
import ./merging { expect_margins_are_in_their_gaps, expect_no_merge_through_edges }
import ./relations { columns_of }
import ./sideways { expect_widths_add_up }

test "any document is laid out by the rules, or is too large" (root: Block<Length>, page: Space) {
  layout = lay_out(root, page, (height, _) => height) catch LayoutError(error) {
    expect error.problem is :too_large and error.name == root.in_order()[error.block].block.name
    return
  }

  expect_no_merge_through_edges(layout)
  expect_gaps_add_up(layout, columns_of(root))
  expect_margins_are_in_their_gaps(layout)
  expect_widths_add_up(layout, columns_of(root), page)
}
