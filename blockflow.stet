// Lays out nested blocks down a page, as a browser's normal flow does, and says where every gap
// came from. Build a tree of Blocks, and pass it to `lay_out`.

pub module

must only panic explicitly

import ./band
import ./canvas
import ./exact/document { has_outline, opens_as_before }
import ./exact/outline { has_column, outline }
import ./exact/refusal { is_start_of, is_too_large, shows_too_large }
import ./gap
import ./page
import ./sizing
import ./style
import ./tree
import ./units
import ./walk { Walk, with_height }
import ./widths { ColumnTooLarge }

pub const max_length = units.max_length
pub type Length = units.Length
pub type Offset = units.Offset
pub type Reach = units.Reach
pub type BlockId = units.BlockId

// What goes in.
pub type Block<Leaf: Owned> = tree.Block<Leaf>
pub type Content<Leaf: Owned> = tree.Content<Leaf>
pub type Column<Leaf: Owned> = tree.Column<Leaf>
pub type Align = style.Align
pub type Entry<Leaf: Owned> = tree.Entry<Leaf>
pub type Seat = tree.Seat
pub type Space = sizing.Space
pub type Style = style.Style
pub type Margins = style.Margins
pub type Padding = style.Padding
pub type Sides = style.Sides
pub type Extent = style.Extent
pub type MarginSize = style.MarginSize
pub type PaddingSize = style.PaddingSize
pub type BoxSizing = style.BoxSizing
pub type Percent = style.Percent
pub type SignedPercent = style.SignedPercent

// What comes out.
pub type Layout = page.Layout
pub type Placed = page.Placed
pub type Rect = page.Rect
pub type Canvas = canvas.Canvas
pub type UsedMargins = sizing.UsedMargins
pub type Gap = gap.Gap
pub type Margin = gap.Margin
pub type MarginSide = gap.MarginSide
pub type Side = gap.Side
pub type Band = band.Band
pub type Cause = band.Cause
pub type LayoutError = walk.LayoutError
pub type Problem = walk.Problem

// Lays out a document in the space that the page offers. The page's height is only used for the
// root's percentages, and never cuts anything off.
//
// `measure` returns a leaf's height at a width. It's called once for each leaf, in document order,
// and a failure of its own is passed on. If it lays out another document, turn that one's
// LayoutError into a type of your own, since the id in it isn't one of this document's.
pub fn lay_out<Leaf: Owned, E>(
  root: Block<Leaf>,
  space: Space,
  measure: fn(Leaf, Length) -> Int fails E,
) -> Layout fails LayoutError | E {
  spec lines = outline(root, 0)

  // Every block of the tree is exactly where it should be, for the heights that were measured.
  // proved.stet shows that the rules in NOTES.md follow from these claims.
  claim if succeeds {
    has_outline(result.document(), lines) and result.is_exact(space)
  }

  claim if succeeds {
    every id, line in lines {
      if line.leaf is some(leaf) {
        measure(leaf, result.blocks[id].content.width) returns height
          and result.document()[id].leaf == height
      }
    }
  }

  // The bands agree with the rectangles, and each gap has the margins that belong in it.
  claim if succeeds {
    result.has_edges() and result.has_margins() and result.is_in_order() and result.has_lanes()
  }

  claim if succeeds { result.has_spacings() }

  // Rule 11: nothing with a height lies outside the canvas, which is no larger than it has to be.
  claim if succeeds { result.has_canvas(space.width) }

  // An error names a block of the document, and is deserved.
  claim if fails LayoutError(error) {
    lines.get(error.block) is some(line) and line.name == error.name and match error.problem {
      :too_large => is_too_large(lines, space.room(), measure)
      :negative_height(height) => height < 0
        and line.leaf is some(leaf)
        and any width: Length { measure(leaf, width) returns found and found == height }
    }
  }

  var progress = Walk.new(space)
  entries = root.in_order()
  for id, Entry { block, parent, seat } in entries {
    invariant progress.is_ready()
      and progress.page == space
      and has_outline(progress.items, lines[..id])
    invariant is_start_of(progress.items, lines, space.room(), measure)

    proof shows_too_large(progress.items, lines, space.room(), measure)
    spec earlier = progress.items
    width = progress.enter(
      block.name,
      block.style,
      parent,
      seat,
      block.column_styles(),
    ) catch ColumnTooLarge(error) {
      fail blame_column(entries, id, error.index)
    }

    if block.content is :leaf(leaf) {
      height = measure(leaf, width)
      proof opens_as_before(earlier, with_height(progress.items, height), space.room())
      proof shows_too_large(with_height(progress.items, height), lines, space.room(), measure)
      progress.add_content(id, height)
    }

    proof opens_as_before(earlier, progress.items, space.room())
  }

  proof shows_too_large(progress.items, lines, space.room(), measure)
  progress.finish()
}

// A row's width is divided before any of its columns is reached, so the id has to be looked for.
fn blame_column<Leaf: Owned>(entries: [Entry<Leaf>], row: BlockId, index: Size) -> LayoutError {
  proved require has_column(entries, row, index)
  claim never panics
  claim entries.get(result.block)?.block.name == result.name and result.problem is :too_large

  id = entries.find_where(entry => entry.parent == row and entry.seat?.index == index)
    else panic("every column has an entry")
  LayoutError { block: id, name: entries[id].block.name, problem: :too_large }
}
