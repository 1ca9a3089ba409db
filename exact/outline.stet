// Describes a document for claims, as an outline: a line for each block, in document order, that's
// indented by how deep the block is nested. None of this is built.

import ../style { Style }
import ../tree { Block, Column, Entry, Seat }
import ../units { BlockId }

// Only a column has a seat, and only a row has the styles of its columns. So a row that has no
// columns has the same line as a group.
pub spec data Line<Leaf: Owned> {
  depth: Int,
  name: Text,
  style: Style,
  leaf: Leaf?,
  seat: Seat?,
  columns: [Style],
}

pub spec fn line_of<Leaf: Owned>(block: Block<Leaf>, depth: Int, seat: Seat?) -> Line<Leaf> {
  leaf: Leaf? = if block.content is :leaf(leaf) { leaf } else { none }
  columns = columns_of(block).map(column => column.block.style)
  Line { depth, name: block.name, style: block.style, leaf, seat, columns }
}

pub spec fn children_of<Leaf: Owned>(block: Block<Leaf>) -> [Block<Leaf>] {
  if block.content is :children(children) { children } else { [] }
}

pub spec fn columns_of<Leaf: Owned>(block: Block<Leaf>) -> [Column<Leaf>] {
  if block.content is :columns(columns) { columns } else { [] }
}

pub spec fn outline<Leaf: Owned>(block: Block<Leaf>, depth: Int) -> [Line<Leaf>] {
  outline_at(block, depth, none)
}

pub spec fn outline_at<Leaf: Owned>(block: Block<Leaf>, depth: Int, seat: Seat?) -> [Line<Leaf>] {
  claim result.size > 0

  own = [line_of(block, depth, seat)]
  match block.content {
    :leaf(_) => own
    :children(children) => own + outline_all(children, depth + 1)
    :columns(columns) => own + outline_columns(columns, 0, depth + 1)
  }
}

// The outlines of a row's columns, from the one at `index` on.
pub spec fn outline_columns<Leaf: Owned>(
  columns: [Column<Leaf>],
  index: Size,
  depth: Int,
) -> [Line<Leaf>] {
  if index >= min(columns.size, Size.max_items()) { return [] }
  seat = Seat { index, align: columns[index].align }
  outline_at(columns[index].block, depth, seat) + outline_columns(columns, index + 1, depth)
}

pub spec fn outline_all<Leaf: Owned>(blocks: [Block<Leaf>], depth: Int) -> [Line<Leaf>] {
  if blocks.is_empty() {
    []
  } else {
    outline_at(blocks[0], depth, none) + outline_all(blocks[1..], depth)
  }
}

// Whether a block at this depth, which came after `count` lines, would be directly inside `parent`.
pub spec fn is_parent<Leaf: Owned>(
  lines: [Line<Leaf>],
  count: Int,
  depth: Int,
  parent: BlockId?,
) -> Bool {
  id = parent else return count == 0 and depth == 0
  id < count <= lines.size
    and lines[id].depth == depth - 1
    and every i in id + 1..count { lines[i].depth >= depth }
}

// Whether a line is a column just if its parent is a row, and then the one that the row expects.
pub spec fn is_seated<Leaf: Owned>(
  lines: [Line<Leaf>],
  line: Line<Leaf>,
  parent: BlockId?,
) -> Bool {
  expected: [Style] = if parent is some(id) and id < lines.size { lines[id].columns } else { [] }
  if line.seat is some(seat) {
    expected.get(seat.index) == line.style and line.columns.is_empty() and line.leaf is none
  } else {
    expected.is_empty() and (line.columns.is_empty() or line.leaf is none)
  }
}

// Whether there's an entry for each line, with the right block and the right parent.
pub spec fn lists<Leaf: Owned>(entries: [Entry<Leaf>], lines: [Line<Leaf>]) -> Bool {
  entries.size == lines.size and every id, entry in entries {
    identical(lines[id], line_of(entry.block, lines[id].depth, entry.seat))
      and is_parent(lines, id, lines[id].depth, entry.parent)
      and is_seated(lines, lines[id], entry.parent)
  }
}

// Whether one of the entries is this column of this row.
pub spec fn has_column<Leaf: Owned>(entries: [Entry<Leaf>], row: Int, index: Int) -> Bool {
  any entry in entries {
    entry.parent == row and entry.seat is some(seat) and seat.index == index
  }
}
