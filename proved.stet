// The rules in NOTES.md, as claims about what `lay_out` returns. This file is only here for its
// proofs, and the package's users can't import it.

part proofs/sizes

import ./blockflow { lay_out }
import ./exact/cursor { Cursor }
import ./exact/document {
  Open, Row, Spot, after, end_of, exit_of, has_outline, is_nested, opened, spot_of, stays_open,
}
import ./exact/outline { Line, is_parent, outline }
import ./exact/shape { Room, Shape, extent_of, margin_of, padding_of, shape_of }
import ./flow { Flow }
import ./page { Layout, Placed, lies_at }
import ./sizing { Space, resolve }
import ./style { Margins, Padding, Sides, Style }
import ./tree { Block }
import ./units { BlockId, Length, max_length }

// Rules 5 and 6, for every block of every document.
pub fn sized(root: Block<Int>, page: Space, measure: fn(Int, Length) -> Int) -> Layout {
  spec lines = outline(root, 0)

  claim if succeeds {
    result.blocks.size == lines.size and every id, block in result.blocks {
      is_sized(block, lines[id].style, offer_to(result.blocks, lines, id, page))
    }
  }

  layout = lay_out(root, page, measure)
  prove every id, block in layout.blocks {
    is_sized(block, lines[id].style, offer_to(layout.blocks, lines, id, page))
  } by {
    block_is_sized(layout, lines, id, page)
  }

  layout
}

// The content of a block's parent, or else the page. It has no height if that isn't set by a style.
spec data Offer { left: Int, width: Int, height: Int? }

spec fn offer_to(blocks: [Placed], lines: [Line<Int>], id: Int, page: Space) -> Offer {
  decreases id

  parent = blocks.get(id)?.parent else -1
  if not 0 <= parent < min(id, lines.size) {
    return Offer { left: 0, width: page.width, height: page.height }
  }

  content = blocks[parent].content
  asked = extent_of(lines[parent].style.height, offer_to(blocks, lines, parent, page).height)
  Offer {
    left: content.x,
    width: content.width,
    height: if asked is none { none } else { content.height },
  }
}

spec fn is_sized(block: Placed, style: Style, offer: Offer) -> Bool {
  opaque
  fills(block, offer.left, offer.width)
    and has_asked_widths(block, style, offer.width)
    and keeps_limits(block, style, offer.width, offer.height)
}

spec fn fills(block: Placed, left: Int, width: Int) -> Bool {
  Placed { frame, content, margin, border, padding, .. } = block
  left + margin.left == frame.x
    and frame.x + border.left + padding.left == content.x
    and content.x + content.width + padding.right + border.right == frame.x + frame.width
    and frame.x + frame.width + margin.right == left + width
}

// Any width would fill the parent, since the right margin is what's left. So this says that the
// right margin only gives way to a width or a limit, or when there's no room at all.
spec fn has_asked_widths(block: Placed, style: Style, whole: Int) -> Bool {
  has_limit = style.min_width is not :auto or style.max_width is not :auto
  (width, _) = measured_size(block, style)
  (edges, _) = least_size(block, style)
  block.border == style.border
    and block.padding.left == padding_of(style.padding.left, whole)
    and block.padding.right == padding_of(style.padding.right, whole)
    and (style.margin.left is :auto or block.margin.left == margin_of(style.margin.left, whole))
    and (has_limit
      or if extent_of(style.width, whole) is some(asked) {
        width == max(asked, edges)
      } else {
        block.margin.left == margin_of(style.margin.left, whole)
          and (block.content.width == 0
            or block.margin.right == margin_of(style.margin.right, whole))
      })
}

spec fn keeps_limits(block: Placed, style: Style, whole_width: Int, whole_height: Int?) -> Bool {
  (width, height) = measured_size(block, style)
  (across, down) = least_size(block, style)
  is_within(
    width,
    max(extent_of(style.min_width, whole_width) else 0, across),
    extent_of(style.max_width, whole_width),
  )
    and is_within(
      height,
      max(extent_of(style.min_height, whole_height) else 0, down),
      extent_of(style.max_height, whole_height),
    )
}

spec fn is_within(size: Int, minimum: Int, maximum: Int?) -> Bool {
  size >= minimum and if maximum is some(most) { size <= most or size == minimum }
}

// The width and the height that a style's sizes are about.
spec fn measured_size(block: Placed, style: Style) -> (Int, Int) {
  box = if style.box_sizing is :border_box { block.frame } else { block.content }
  (box.width, box.height)
}

// How much of those is padding and borders, which never shrink.
spec fn least_size(block: Placed, style: Style) -> (Int, Int) {
  (width, height) = measured_size(block, style)
  (width - block.content.width, height - block.content.height)
}

// Makes the calls that lay out an empty block, whether it's a group or a leaf. The flow is all that
// one block passes to those after it and around it, so none of them can move.
pub fn pass_empty_block(
  edit flow: Flow,
  block: BlockId,
  style: Style,
  space: Space,
  is_leaf: Bool,
) {
  spec is_bare = style.margin == Margins {}
    and style.padding == Padding {}
    and style.border == Sides {}
  spec has_no_height = style.height is :auto | :fixed(0) and style.min_height is :auto | :fixed(0)

  claim if is_bare and has_no_height { identical(flow, old flow) }
  claim if style == Style {} and (old flow.y + old flow.open_gap.size()).abs() <= max_length {
    succeeds
  }

  sizes = resolve(style, space)
  gap_above = flow.enter(block, sizes)
  if is_leaf { flow.add_content(block, 0) }
  _ = flow.leave(block, sizes, gap_above)
}
