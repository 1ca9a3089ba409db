// Describes a document for claims, as an outline: a line for each block, in document order, that's
// indented by how deep the block is nested. None of this is built.

import ../style { Style }
import ../tree { Block, Entry }
import ../units { BlockId }

pub spec data Line<Leaf: Owned> { depth: Int, name: Text, style: Style, leaf: Leaf? }

pub spec fn line_of<Leaf: Owned>(block: Block<Leaf>, depth: Int) -> Line<Leaf> {
  leaf: Leaf? = if block.content is :leaf(leaf) { leaf } else { none }
  Line { depth, name: block.name, style: block.style, leaf }
}

pub spec fn children_of<Leaf: Owned>(block: Block<Leaf>) -> [Block<Leaf>] {
  if block.content is :children(children) { children } else { [] }
}

pub spec fn outline<Leaf: Owned>(block: Block<Leaf>, depth: Int) -> [Line<Leaf>] {
  claim result.size > 0

  match block.content {
    :leaf(_) | :columns(_) => [line_of(block, depth)]
    :children(children) => [line_of(block, depth)] + outline_all(children, depth + 1)
  }
}

pub spec fn outline_all<Leaf: Owned>(blocks: [Block<Leaf>], depth: Int) -> [Line<Leaf>] {
  if blocks.is_empty() { [] } else { outline(blocks[0], depth) + outline_all(blocks[1..], depth) }
}

// Whether a block at this depth, which came after `count` lines, would be directly inside `parent`.
pub spec fn is_parent<Leaf: Owned>(
  lines: [Line<Leaf>],
  count: Int,
  depth: Int,
  parent: BlockId?,
) -> Bool {
  id = parent else return count == 0 and depth == 0
  id < count <= lines.size
    and lines[id].depth == depth - 1
    and every i in id + 1..count { lines[i].depth >= depth }
}

// Whether there's an entry for each line, with the right block and the right parent.
pub spec fn lists<Leaf: Owned>(entries: [Entry<Leaf>], lines: [Line<Leaf>]) -> Bool {
  entries.size == lines.size and every id, entry in entries {
    identical(lines[id], line_of(entry.block, lines[id].depth))
      and is_parent(lines, id, lines[id].depth, entry.parent)
  }
}
