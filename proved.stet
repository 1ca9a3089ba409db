// The rules in NOTES.md, in order, as claims about what `lay_out` returns. This file is only here
// for its proofs, and the package's users can't import it. Each function makes the real calls, and
// a leaf is an Int, which `measure` may turn into any height.

part proofs/columns, proofs/gaps, proofs/insertion, proofs/sideways, proofs/sizes

import ./band { Band, is_path }
import ./blockflow { lay_out }
import ./canvas { Canvas }
import ./exact/column { Tally, grown_height, outer_height }
import ./exact/cursor { Cursor }
import ./exact/division { Division, divides_alike }
import ./exact/document {
  Open, Item, Spot, State, after, end_of, exit_of, foot_of, last_item_is_open, parent_of,
  has_outline, inner_end_of, is_nested, opened, site_of, spot_of, stays_open,
}
import ./exact/outline { Line, is_parent, outline }
import ./exact/shape { Room, Shape, extent_of, margin_of, padding_of, shape_of, wish_of }
import ./gap { Margin, Side, includes }
import ./page { Layout, Place, Placed, Stop, is_nested_in, lies_at, owner_is_nearest }
import ./sizing { Space }
import ./style { Extent, MarginSize, PaddingSize, Style }
import ./tree { Block }
import ./units { BlockId, Length }

// Rules 1 and 2. A band's own claims say how tall its margins make it. These say that the margins
// are the blocks' own, or spacings between two of a group's blocks that aren't empty, and that
// those of one gap are all on the same side of any padding, border or text, and of any column's
// edges.
pub fn gaps(
  root: Block<Int>,
  page: Space,
  measure: fn(Int, Length) -> Int,
) -> (Layout, List<Band>) {
  claim if succeeds {
    (layout, bands) = result
    every band in bands {
      if band.cause is :margins(gap) { is_one_gap(layout, gap.margins, layout.stop_of(band)) }
    }
  }

  layout = lay_out(root, page, measure)
  bands = layout.bands()
  prove every band in bands {
    if band.cause is :margins(gap) { is_one_gap(layout, gap.margins, layout.stop_of(band)) }
  } by {
    band_is_one_gap(layout, band)
  }

  (layout, bands)
}

spec fn is_one_gap(layout: Layout, margins: [Margin], gap: Stop) -> Bool {
  opaque
  every a in margins {
    layout.has_margin(a, gap) and every b in margins {
      every id in 0..layout.blocks.size {
        are_together(layout, layout.place_of(a, gap), layout.place_of(b, gap), id)
      }
    }
  }
}

spec fn are_together(layout: Layout, a: Place, b: Place, id: Int) -> Bool {
  are_on_one_side(layout, a, b, id) and are_in_one_column(layout, a, b, id)
}

spec fn are_on_one_side(layout: Layout, a: Place, b: Place, id: Int) -> Bool {
  (if layout.is_closed(id, :top) {
    layout.comes_before(id, :top, a.block, a.side) == layout.comes_before(id, :top, b.block, b.side)
  })
    and if layout.is_closed(id, :bottom) {
      layout.comes_before(a.block, a.side, id, :bottom)
        == layout.comes_before(b.block, b.side, id, :bottom)
    }
}

// A column's margins merge with nothing, and those inside it stay inside.
spec fn are_in_one_column(layout: Layout, a: Place, b: Place, id: Int) -> Bool {
  if layout.is_column(id) {
    layout.is_within(a.block, id) == layout.is_within(b.block, id) and (a.block != id or a == b)
  }
}

// For rules 1 and 2, no margin is left out. Each is in the gap above or below its block.
pub fn margins_are_in_their_gaps(
  root: Block<Int>,
  page: Space,
  measure: fn(Int, Length) -> Int,
  id: BlockId,
) -> ProofOnly<Bool> {
  claim if succeeds { result }

  layout = lay_out(root, page, measure)
  block = layout.blocks.get(id) else return proof_only(true)
  (above, below) = (layout.gap_above(id), layout.gap_below(id))

  // The same reason holds for both gaps.
  proof {
    margins_are_one_gap(layout, layout.gap_of(id, :top))
    margins_are_one_gap(layout, layout.gap_of(id, :bottom))
  }

  proof_only(
    includes(above.margins, id, :top, block.margin.top)
      and is_one_gap(layout, above.margins, layout.gap_of(id, :top))
      and includes(below.margins, id, :bottom, block.margin.bottom)
      and is_one_gap(layout, below.margins, layout.gap_of(id, :bottom))
  )
}

// For rule 1, margins that touch do merge. The claims above would also hold if each had a gap to
// itself.
pub fn touching_margins_merge(
  root: Block<Int>,
  page: Space,
  measure: fn(Int, Length) -> Int,
) -> Layout {
  claim if succeeds {
    every id in 0..result.blocks.size { merges_where_it_touches(result, id) }
  }

  layout = lay_out(root, page, measure)
  prove every id in 0..layout.blocks.size { merges_where_it_touches(layout, id) } by {
    block_merges(layout, id, page)
  }

  layout
}

// A block's margins are in one gap with those of its next sibling, its first and last children, and
// each other if it has nothing inside. That leaves out columns, and so a row's children.
spec fn merges_where_it_touches(layout: Layout, id: Int) -> Bool {
  opaque
  items = layout.document()
  if not 0 <= id < min(items.size, layout.blocks.size) { return false }
  Item { depth, style, leaf, seat, columns, .. } = items[id]
  if seat is not none { return true }
  end = end_of(items, id + 1, depth)
  (above, below) = (layout.gap_of(id, :top), layout.gap_of(id, :bottom))
  is_open_above = not layout.is_closed(id, :top) and (leaf else 0) == 0 and columns.is_empty()
  is_open_below = not layout.is_closed(id, :bottom)
    and style.height is :auto
    and style.min_height is :auto
    and style.max_height is :auto
    and columns.is_empty()

  (if items.get(end)?.depth == depth { layout.gap_of(end, :top) == below })
    and (if is_open_above and id + 1 < end { layout.gap_of(id + 1, :top) == above })
    and (if is_open_above and is_open_below and id + 1 == end { above == below })
    and if is_open_below and id + 1 < end and layout.blocks[id].content.height > 0 {
      last_child = parent_of(items, end, depth + 2)
      layout.gap_of(last_child, :bottom) == below
    }
}

// Rule 3. The second tree is the first with an empty block inserted, whose id is `at`. To insert
// one that has other empty blocks inside it, insert them one at a time.
pub fn with_and_without(
  root: Block<Int>,
  longer: Block<Int>,
  at: BlockId,
  page: Space,
  measure: fn(Int, Length) -> Int,
) -> (Layout, Layout) {
  spec lines = outline(longer, 0)
  spec is_insertion = at < lines.size
    and lines.without(at) == outline(root, 0)
    and (at + 1 == lines.size or lines[at + 1].depth <= lines[at].depth)
    and would_be_blank(lines[at])

  claim if succeeds and is_insertion {
    (first, second) = result
    is_empty = if lines[at].leaf is some(leaf) {
      measure(leaf, second.blocks[at].content.width) == 0
    }

    if is_empty {
      is_unmoved(first, second, at) and second.canvas == first.canvas
    }
  }

  first = lay_out(root, page, measure)
  second = lay_out(longer, page, measure)
  proof if is_insertion and (second.document()[at].leaf else 0) == 0 {
    nothing_moves(first, second, at, page)
    canvas_stays(first, second, at, page)
  }

  (first, second)
}

// Whether a block would be blank on any page, if it held nothing. It has no margins, padding or
// border above or below, asks for no height, and neither is a column nor holds any.
spec fn would_be_blank(line: Line<Int>) -> Bool {
  style = line.style
  no_margins: [MarginSize] = [:auto, :fixed(0), :percent(0)]
  no_padding: [PaddingSize] = [:fixed(0), :percent(0)]
  no_height: [Extent] = [:auto, :fixed(0), :percent(0)]
  no_margins.has(style.margin.top)
    and no_margins.has(style.margin.bottom)
    and no_padding.has(style.padding.top)
    and no_padding.has(style.padding.bottom)
    and style.border.top == 0
    and style.border.bottom == 0
    and no_height.has(style.height)
    and no_height.has(style.min_height)
    and line.seat is none
    and line.columns.is_empty()
}

spec fn is_unmoved(first: Layout, second: Layout, at: Int) -> Bool {
  second.height == first.height
    and second.blocks.size == first.blocks.size + 1
    and every id, block in first.blocks {
      other = second.blocks[new_id(id, at)]
      other.frame == block.frame and other.content == block.content
    }
}

spec fn new_id(id: Int, at: Int) -> Int {
  if id < at { id } else { id + 1 }
}

// Rule 4, for any two blocks. A band's own claims say that a gap is as tall as its margins make it.
pub fn distance_is_explained(
  root: Block<Int>,
  page: Space,
  measure: fn(Int, Length) -> Int,
  upper: BlockId,
  lower: BlockId,
) -> ProofOnly<Bool> {
  claim if succeeds { result }

  layout = lay_out(root, page, measure)
  if max(upper, lower) >= layout.blocks.size { return proof_only(true) }
  (above, below) = (layout.blocks[upper].frame, layout.blocks[lower].frame)
  bands = layout.between(upper, lower)
  spec lines = outline(root, 0)
  proof side_by_side_in_outline(layout, lines, upper, lower)
  proof_only(
    if bands is some(found) {
      is_path(found, above.y + above.height, below.y)
    } else {
      lower <= upper or is_within_line(lines, lower, upper) or are_side_by_side(lines, upper, lower)
    }
  )
}

// Whether a block is `outer`, or is inside it.
spec fn is_within_line(lines: [Line<Int>], id: Int, outer: Int) -> Bool {
  0 <= outer <= id < lines.size
    and every inner in outer + 1..=id { lines[inner].depth > lines[outer].depth }
}

// Whether `upper` is in a column that ends before `lower`, though its row doesn't.
spec fn are_side_by_side(lines: [Line<Int>], upper: Int, lower: Int) -> Bool {
  any column, line in lines {
    line.seat is not none
      and is_within_line(lines, upper, column)
      and not is_within_line(lines, lower, column)
      and column < lower < lines.size
      and every inner in column..=lower { lines[inner].depth >= line.depth }
  }
}

// Rule 4, for the whole page.
pub fn page_is_explained(
  root: Block<Int>,
  page: Space,
  measure: fn(Int, Length) -> Int,
) -> ProofOnly<Bool> {
  claim if succeeds { result }

  layout = lay_out(root, page, measure)
  bands = layout.bands()
  proof_only(layout.height == max(bands.sum(band => band.size()), 0))
}

// Rules 5 and 6, for every block of every document. `has_its_part` gives rule 8 as well.
pub fn sized(root: Block<Int>, page: Space, measure: fn(Int, Length) -> Int) -> Layout {
  spec lines = outline(root, 0)

  claim if succeeds {
    result.blocks.size == lines.size and every id, block in result.blocks {
      is_sized(block, lines[id], offer_to(result.blocks, lines, id, page))
    }
  }

  layout = lay_out(root, page, measure)
  prove every id, block in layout.blocks {
    is_sized(block, lines[id], offer_to(layout.blocks, lines, id, page))
  } by {
    block_is_sized(layout, lines, id, page)
  }

  layout
}

// The content of a block's parent, or else the page. It has no height if that isn't set by a style.
// If it's a row, `columns` has the styles of its columns.
spec data Offer { left: Int, width: Int, height: Int?, columns: [Style] = [] }

spec fn offer_to(blocks: [Placed], lines: [Line<Int>], id: Int, page: Space) -> Offer {
  decreases id

  parent = blocks.get(id)?.parent else -1
  if not 0 <= parent < min(id, lines.size) {
    return Offer { left: 0, width: page.width, height: page.height }
  }

  content = blocks[parent].content
  asked = extent_of(lines[parent].style.height, offer_to(blocks, lines, parent, page).height)
  Offer {
    left: content.x,
    width: content.width,
    height: if asked is none { none } else { content.height },
    columns: lines[parent].columns,
  }
}

spec fn is_sized(block: Placed, line: Line<Int>, offer: Offer) -> Bool {
  opaque
  keeps_limits(block, line.style, offer.width, offer.height)
    and if line.seat is some(seat) {
      has_its_part(block, line.style, seat.index, offer)
    } else {
      fills(block, offer.left, offer.width) and has_asked_widths(block, line.style, offer.width)
    }
}

// A column fills its part of the row, which depends on nothing but the row's width and its columns'
// styles. A width that it asks for is only changed by its limits, and so is any margin but the
// last.
spec fn has_its_part(block: Placed, style: Style, index: Int, offer: Offer) -> Bool {
  (left, right) = (left_of_column(offer, index), left_of_column(offer, index + 1))
  has_limit = style.min_width is not :auto or style.max_width is not :auto
  fills(block, left, right - left)
    and block.content.width == division_of(offer).width(index)
    and has_asked_edges(block, style, offer.width)
    and block.margin.left == margin_of(style.margin.left, offer.width)
    and (index + 1 == offer.columns.size
      or block.margin.right == margin_of(style.margin.right, offer.width))
    and if not has_limit and extent_of(style.width, offer.width) is some(asked) {
      measured_size(block, style).0 == max(asked, least_size(block, style).0)
    }
}

// The first column's part starts where the row does, and the last one's ends where the row does.
spec fn left_of_column(offer: Offer, index: Int) -> Int {
  if index == offer.columns.size { return offer.left + offer.width }
  if index == 0 { offer.left } else { division_of(offer).left_of(index) }
}

spec fn division_of(offer: Offer) -> Division {
  Division {
    styles: offer.columns,
    room: Room { width: offer.width, height: offer.height },
    x: offer.left,
  }
}

spec fn has_asked_edges(block: Placed, style: Style, whole: Int) -> Bool {
  block.border == style.border
    and block.padding.left == padding_of(style.padding.left, whole)
    and block.padding.right == padding_of(style.padding.right, whole)
}

spec fn fills(block: Placed, left: Int, width: Int) -> Bool {
  Placed { frame, content, margin, border, padding, .. } = block
  left + margin.left == frame.x
    and frame.x + border.left + padding.left == content.x
    and content.x + content.width + padding.right + border.right == frame.x + frame.width
    and frame.x + frame.width + margin.right == left + width
}

// Any width would fill the parent, since the right margin is what's left. So this says that the
// right margin only gives way to a width or a limit, or when there's no room at all.
spec fn has_asked_widths(block: Placed, style: Style, whole: Int) -> Bool {
  has_limit = style.min_width is not :auto or style.max_width is not :auto
  (width, _) = measured_size(block, style)
  (edges, _) = least_size(block, style)
  right = margin_of(style.margin.right, whole)
  has_asked_edges(block, style, whole)
    and (style.margin.left is :auto or block.margin.left == margin_of(style.margin.left, whole))
    and (has_limit
      or if extent_of(style.width, whole) is some(asked) {
        width == max(asked, edges)
      } else {
        block.margin.left == margin_of(style.margin.left, whole)
          and (block.margin.right == right
            or (block.content.width == 0 and block.margin.right < right))
      })
}

spec fn keeps_limits(block: Placed, style: Style, whole_width: Int, whole_height: Int?) -> Bool {
  (width, height) = measured_size(block, style)
  (across, down) = least_size(block, style)
  is_within(
    width,
    max(extent_of(style.min_width, whole_width) else 0, across),
    extent_of(style.max_width, whole_width),
  )
    and is_within(
      height,
      max(extent_of(style.min_height, whole_height) else 0, down),
      extent_of(style.max_height, whole_height),
    )
}

spec fn is_within(size: Int, minimum: Int, maximum: Int?) -> Bool {
  size >= minimum and if maximum is some(most) { size <= most or size == minimum }
}

// The width and the height that a style's sizes are about.
spec fn measured_size(block: Placed, style: Style) -> (Int, Int) {
  box = if style.box_sizing is :border_box { block.frame } else { block.content }
  (box.width, box.height)
}

// How much of those is padding and borders, which never shrink.
spec fn least_size(block: Placed, style: Style) -> (Int, Int) {
  (width, height) = measured_size(block, style)
  (width - block.content.width, height - block.content.height)
}

// Rule 7. Each leaf here is a table of heights by width, which can stand for any `measure` that
// returns. The claims on `lay_out` itself say what its errors are.
pub fn never_crashes(root: Block<List<Int>>, page: Space) -> Layout {
  claim terminates
  claim never panics

  lay_out(root, page, (heights, width) => heights.get(width) else 0)
}

// Rule 7, for a program that compares a document with the last one. Running out of stack is a
// panic too.
pub fn comparing_never_crashes(root: Block<Int>, other: Block<Int>) -> Bool {
  claim terminates
  claim never panics

  root.equals(other)
}

// Rule 8 is claimed by `sized`, above.

// Rule 9 isn't proved. tests/layout.tests and tests/rows.tests check the calls to `measure`, and
// test/large.stet prints the times for large documents.

// Rule 10. The two trees differ only in their spacings, and perhaps in their names and leaves.
pub fn with_other_spacings(
  root: Block<Int>,
  other: Block<Int>,
  page: Space,
  measure: fn(Int, Length) -> Int,
) -> (Layout, Layout) {
  claim if succeeds and differ_in_spacing(outline(root, 0), outline(other, 0)) {
    (first, second) = result
    first.blocks.size == second.blocks.size
      and every id, block in first.blocks { is_in_line_with(block, second.blocks[id]) }
  }

  first = lay_out(root, page, measure)
  second = lay_out(other, page, measure)
  proof if differ_in_spacing(outline(root, 0), outline(other, 0)) {
    nothing_moves_sideways(first, second, page)
  }

  (first, second)
}

spec fn differ_in_spacing(lines: [Line<Int>], others: [Line<Int>]) -> Bool {
  lines.size == others.size and every id, line in lines {
    other = others[id]
    (line.depth == other.depth and line.seat == other.seat)
      and is_respaced(line.style, other.style)
      and line.columns.size == other.columns.size
      and every index, style in line.columns { is_respaced(style, other.columns[index]) }
  }
}

spec fn is_respaced(style: Style, other: Style) -> Bool {
  other == Style { ..style, spacing: other.spacing }
}

// Whether two blocks have the same left edges, the same widths and the same margins.
spec fn is_in_line_with(block: Placed, other: Placed) -> Bool {
  (block.frame.x == other.frame.x and block.frame.width == other.frame.width)
    and (block.content.x == other.content.x and block.content.width == other.content.width)
    and block.margin == other.margin
}

// Rule 11 is claimed by `lay_out` itself, as `has_canvas`, and tested in tests/canvas.tests.

// The last two claims are for rules that have no number.

// No spacing is left out. If two of a group's or a column's blocks aren't empty, its spacing is in
// the gap below the upper one. Having a height is enough for that, whatever the gaps say.
pub fn spacing_is_in_its_gap(
  root: Block<Int>,
  page: Space,
  measure: fn(Int, Length) -> Int,
  upper: BlockId,
  lower: BlockId,
) -> ProofOnly<Bool> {
  spec lines = outline(root, 0)

  claim if succeeds { result }

  layout = lay_out(root, page, measure)
  if not upper < lower < layout.blocks.size { return proof_only(true) }
  (first, second) = (layout.blocks[upper], layout.blocks[lower])
  group = first.parent else return proof_only(true)
  gap = layout.gap_below(upper)
  proof_only(
    if second.parent == group
        and lines[upper].seat is none
        and (first.frame.height > 0 or layout.is_nonempty(upper))
        and (second.frame.height > 0 or layout.is_nonempty(lower)) {
      includes(gap.margins, group, :spacing, lines[group].style.spacing)
    }
  )
}

// How each column stands in its row, from the top down.
pub fn columns_in_rows(root: Block<Int>, page: Space, measure: fn(Int, Length) -> Int) -> Layout {
  spec lines = outline(root, 0)

  claim if succeeds {
    every id, line in lines { line.seat is none or stands_in_row(result.blocks, lines, id) }
  }

  layout = lay_out(root, page, measure)
  prove every id, line in lines {
    line.seat is none or stands_in_row(layout.blocks, lines, id)
  } by {
    if line.seat is not none { column_stands(layout, lines, id, page) }
  }

  layout
}

// A column starts at the top of its row. It only ends short of the bottom if its own style holds it
// back, and only sticks out if the row's does.
spec fn stands_in_row(blocks: [Placed], lines: [Line<Int>], id: Int) -> Bool {
  opaque
  Placed { frame, margin, parent, .. } = blocks.get(id) else return false
  row = parent else return false
  if max(id, row) >= min(blocks.size, lines.size) { return false }
  room = blocks[row].content
  short = room.y + room.height - (frame.y + frame.height + margin.bottom)
  frame.y == room.y + margin.top
    and (short <= 0 or not can_grow(lines[id].style))
    and (short >= 0 or not can_grow(lines[row].style))
}

spec fn can_grow(style: Style) -> Bool { style.height is :auto and style.max_height is :auto }
