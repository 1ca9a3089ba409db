// Shorthand for documents whose leaves are just their heights.

import blockflow {
  Align, Block, BlockId, Canvas, Column, Content, Layout, Length, Margin, Margins, Offset, Rect,
  Space, Style, lay_out,
}

// A style with just these top and bottom margins.
pub fn margins(top: Offset, bottom: Offset) -> Style {
  Style { margin: Margins.vertical(top, bottom) }
}

pub fn leaf(name: Text, height: Int, style: Style = Style {}) -> Block<Int> {
  Block.leaf(name, style, height)
}

pub fn group(name: Text, children: List<Block<Int>>, style: Style = Style {}) -> Block<Int> {
  Block.group(name, style, children)
}

pub fn row(name: Text, columns: List<Column<Int>>, style: Style = Style {}) -> Block<Int> {
  Block.row(name, style, columns)
}

pub fn column(
  name: Text,
  children: List<Block<Int>> = [],
  style: Style = Style {},
  align: Align = :top,
) -> Column<Int> {
  Column.new(name, style, children, align)
}

// Lays out a group named "body" that holds these, on a page this wide.
pub fn page_of(children: List<Block<Int>>, width: Length = 300, style: Style = Style {}) -> Layout {
  lay_out(group("body", children, style), Space { width }, (height, _) => height)
}

pub fn id_of(layout: Layout, name: Str) -> BlockId { layout.find(name) else panic("no such block") }
pub fn frame(layout: Layout, name: Str) -> Rect { layout.blocks[id_of(layout, name)].frame }

pub fn tops(layout: Layout, names: [Str]) -> List<Int> {
  names.map(name => Int(frame(layout, name).y))
}

// The top and the height of each block, in document order.
pub fn tops_and_heights(layout: Layout) -> List<(Int, Int)> {
  layout.blocks.map(block => (Int(block.frame.y), Int(block.frame.height)))
}

// The canvas's left, top, right and bottom.
pub fn canvas_edges(layout: Layout) -> (Int, Int, Int, Int) {
  Canvas { left, top, right, bottom } = layout.canvas
  (left, top, right, bottom)
}

// The largest positive margin plus the most negative one.
pub fn merged(touching: [Margin]) -> Int {
  sizes = touching.map(margin => Int(margin.size)) + [0]
  (sizes.max() else 0) + (sizes.min() else 0)
}

// What's named for the distance between two blocks, in words.
pub fn reasons(layout: Layout, upper: Str, lower: Str) -> List<Text>? {
  bands = try layout.between(id_of(layout, upper), id_of(layout, lower))
  bands.map(band => layout.explain(band))
}

pub fn page_in_words(layout: Layout) -> List<Text> {
  layout.bands().map(band => layout.explain(band))
}

// The same block, with `change` applied to each child or column that it directly holds.
pub fn map_inner(block: Block<Int>, change: fn(Block<Int>) -> Block<Int>) -> Block<Int> {
  content: Content<Int> = match block.content {
    :leaf(size) => :leaf(size)
    :children(children) => :children(children.map(child => change(child)))
    :columns(columns) => :columns(columns.map(each => Column { ..each, block: change(each.block) }))
  }

  Block { name: block.name, style: block.style, content }
}

// Returns a copy of the tree for each place where `extra` could go.
pub fn insertions(root: Block<Int>, extra: Block<Int>) -> List<Block<Int>> {
  var trees = List<Block<Int>>()
  if root.content is :columns(columns) {
    for at, column in columns {
      for block in insertions(column.block, extra) {
        changed = Column { ..column, block }
        trees.push(Block.row(root.name, root.style, columns[..at] + [changed] + columns[at + 1..]))
      }
    }
  }

  :children(children) = root.content else return trees
  for at in 0..=children.size {
    trees.push(Block.group(root.name, root.style, children[..at] + [extra] + children[at..]))
  }

  for at, child in children {
    for changed in insertions(child, extra) {
      trees.push(
        Block.group(root.name, root.style, children[..at] + [changed] + children[at + 1..])
      )
    }
  }

  trees
}

// The rectangles of every block that isn't named "extra".
pub fn rectangles(layout: Layout) -> List<(Rect, Rect)> {
  layout.blocks.filter(block => block.name != "extra").map(block => (block.frame, block.content))
}
