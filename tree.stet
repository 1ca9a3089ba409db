// The document that a caller supplies.

must only panic explicitly

import ./style { Style }
import ./units { BlockId }

// A Leaf is whatever the caller needs in order to measure a paragraph or a picture.
pub type Content<Leaf: Owned> = leaf(Leaf) | children(List<Block<Leaf>>)

// The name is only for explanations and errors, so it needn't be unique.
pub data Block<Leaf: Owned> { name: Text, style: Style = Style {}, content: Content<Leaf> }

pub fn Block.leaf(take name: Text, style: Style, take leaf: Leaf) -> Block<Leaf> {
  Block { name, style, content: :leaf(leaf) }
}

pub fn Block.group(take name: Text, style: Style, take children: List<Block<Leaf>>) -> Block<Leaf> {
  Block { name, style, content: :children(children) }
}

pub data Entry<Leaf: Owned> { block: read Block<Leaf>, parent: BlockId? }

// Lists this block and all that are inside it, so that a block's id is its position in the list.
pub fn Block.in_order(self) -> List<Entry<Leaf>> {
  // This doesn't recurse, since a stranger's mail can be nested to any depth.
  var entries = List<Entry<Leaf>>()
  var waiting: List<Entry<Leaf>> = [Entry { block: self, parent: none }]
  while waiting.pop() is some(entry) {
    id = entries.size
    entries.push(entry)
    if entry.block.content is :children(children) {
      for child in reverse children { waiting.push(Entry { block: child, parent: id }) }
    }
  }

  entries
}
