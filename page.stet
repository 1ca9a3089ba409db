// A document that has been laid out.

must only panic explicitly

import ./sizing { UsedMargins }
import ./style { Sides }
import ./units { BlockId, Length, Offset }

// Positions are from the page's top left corner, and y grows downward.
pub data Rect { x: Offset, y: Offset, width: Length, height: Length }

pub fn Rect.right(self) -> Int { @x + @width }
pub fn Rect.bottom(self) -> Int { @y + @height }

// Where one block ended up.
pub data Placed {
  name: Text,
  parent: BlockId?,

  // The outside of the border, and the inside of the padding.
  frame: Rect,
  content: Rect,

  margin: UsedMargins,
  border: Sides,
  padding: Sides,
}

pub type Layout {
  // Every block, by its id.
  pub readonly blocks: List<Placed>,

  // How far down the page the document reaches, with its outer margins. Content that overflows a
  // block's height doesn't count.
  pub readonly height: Length,
}

internal fn Layout.new(take blocks: List<Placed>, height: Length) -> Layout {
  Layout { blocks, height }
}

// Returns the first block that has this name.
pub fn Layout.find(self, name: Str) -> BlockId? { @blocks.find_where(block => block.name == name) }
