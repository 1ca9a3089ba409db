// Shorthand for documents whose leaves are just their heights.

import blockflow { Block, BlockId, Layout, Margin, Margins, Offset, Rect, Space, Style, lay_out }

pub fn spaced(top: Offset, bottom: Offset) -> Style {
  Style { margin: Margins.vertical(top, bottom) }
}

pub fn leaf(name: Text, height: Int, style: Style = Style {}) -> Block<Int> {
  Block.leaf(name, style, height)
}

pub fn group(name: Text, children: List<Block<Int>>, style: Style = Style {}) -> Block<Int> {
  Block.group(name, style, children)
}

// Lays out a block named "body" that holds these, on a page that's 200 wide.
pub fn body(children: List<Block<Int>>, style: Style = Style {}) -> Layout {
  lay_out(group("body", children, style), Space { width: 200 }, (height, _) => height)
}

pub fn id_of(layout: Layout, name: Str) -> BlockId { layout.find(name) else panic("no such block") }
pub fn frame(layout: Layout, name: Str) -> Rect { layout.blocks[id_of(layout, name)].frame }

// The top and the height of each block, in document order.
pub fn rows(layout: Layout) -> List<(Int, Int)> {
  layout.blocks.map(block => (Int(block.frame.y), Int(block.frame.height)))
}

// The largest positive margin plus the most negative one.
pub fn merged(margins: [Margin]) -> Int {
  sizes = margins.map(margin => Int(margin.size)) + [0]
  (sizes.max() else 0) + (sizes.min() else 0)
}
