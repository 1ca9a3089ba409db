// Rules that take several calls to state. This file is only here for its proofs, and the package's
// users can't import it.

import ./flow { Flow }
import ./sizing { Space, resolve }
import ./style { Margins, Padding, Sides, Style }
import ./units { BlockId, max_length }

// Makes the calls that lay out an empty block, whether it's a group or a leaf. The flow is all that
// one block passes to those after it and around it, so none of them can move.
pub fn pass_empty_block(
  edit flow: Flow,
  block: BlockId,
  style: Style,
  space: Space,
  is_leaf: Bool,
) {
  spec is_bare = style.margin == Margins {}
    and style.padding == Padding {}
    and style.border == Sides {}
  spec has_no_height = style.height is :auto | :fixed(0) and style.min_height is :auto | :fixed(0)

  claim if is_bare and has_no_height { identical(flow, old flow) }
  claim if style == Style {} and (old flow.y + old flow.open_gap.size()).abs() <= max_length {
    succeeds
  }

  sizes = resolve(style, space)
  gap_above = flow.enter(block, sizes)
  if is_leaf { flow.add_content(block, 0) }
  _ = flow.leave(block, sizes, gap_above)
}
