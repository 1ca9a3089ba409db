// Checks widths and left edges on random documents, for rules 5, 8 and 10 in NOTES.md.

import blockflow { Block, BlockId, Column, Layout, Placed, Rect, Space, Style, lay_out }
import ./documents { for_documents, measure }
import ./helpers { map_inner }
import ./relations { columns_of, is_inside }

pub fn expect_widths_add_up(layout: Layout, columns: [BlockId], page: Space) {
  for id, block in layout.blocks {
    around = block.parent.map(parent => layout.blocks[parent].content)
      else Rect { x: 0, y: 0, width: page.width, height: 0 }

    // A column starts where the one before it ends, and only the last reaches its parent's right.
    beside = columns.filter(column => layout.blocks[column].parent == block.parent)
    previous = beside.last_where(column => column < id).map(column => layout.blocks[column])
    left = previous.map(column => column.frame.right() + column.margin.right) else around.x
    expect left + block.margin.left == block.frame.x
    expect block.frame.x + block.border.left + block.padding.left == block.content.x
    expect block.content.right() + block.padding.right + block.border.right == block.frame.right()
    if beside.all(column => column <= id) {
      expect block.frame.right() + block.margin.right == around.right()
    }

    expect block.frame.y + block.border.top + block.padding.top == block.content.y
    expect block.content.bottom() + block.padding.bottom + block.border.bottom
      == block.frame.bottom()
  }
}

test "a block's parts fill its parent's width and its own frame" (seed: u64) {
  for_documents(
    seed,
    (root, page) => expect_widths_add_up(lay_out(root, page, measure), columns_of(root), page),
  )
}

// The same document with nothing in its columns.
fn with_columns_cleared(root: Block<Int>) -> Block<Int> {
  :columns(columns) = root.content else return map_inner(root, with_columns_cleared)
  Block.row(root.name, root.style, columns.map(column => Column.new("", column.block.style, [])))
}

// The left and the width of each column that isn't inside another.
fn outer_columns(root: Block<Int>, page: Space) -> List<(Int, Int)> {
  layout = lay_out(root, page, measure)
  columns = columns_of(root)
  columns
    .filter(id => not columns.any(outer => is_inside(layout, id, outer)))
    .map(id => (Int(layout.blocks[id].frame.x), Int(layout.blocks[id].frame.width)))
}

test "no content changes a column's width" (seed: u64) {
  for_documents(seed, (root, page) => {
    expect outer_columns(with_columns_cleared(root), page) == outer_columns(root, page)
  })
}

fn without_spacings(root: Block<Int>) -> Block<Int> {
  Block { ..map_inner(root, without_spacings), style: Style { ..root.style, spacing: 0 } }
}

test "a spacing changes no width or reported margin, and moves nothing sideways" (seed: u64) {
  for_documents(seed, (root, page) => {
    plain = lay_out(without_spacings(root), page, measure)
    for id, block in lay_out(root, page, measure).blocks {
      Placed { frame, content, margin, .. } = plain.blocks[id]
      expect block.frame.x == frame.x and block.frame.width == frame.width
      expect block.content.x == content.x and block.content.width == content.width
      expect block.margin == margin
    }
  })
}
