// The document that a caller supplies.

must only panic explicitly

import ./exact/outline {
  Line, children_of, columns_of, has_column, is_parent, is_seated, line_of, lists, outline,
  outline_all, outline_at, outline_columns,
}
import ./style { Align, Style }
import ./units { BlockId }

// A Leaf is whatever the caller needs in order to measure a paragraph or a picture.
pub type Content<Leaf: Owned> =
  | leaf(Leaf)
  | children(List<Block<Leaf>>)
  | columns(List<Column<Leaf>>)

// The name is only for explanations and errors, so it needn't be unique.
pub data Block<Leaf: Owned> { name: Text, style: Style = Style {}, content: Content<Leaf> }

pub fn Block.leaf(take name: Text, style: Style, take leaf: Leaf) -> Block<Leaf> {
  Block { name, style, content: :leaf(leaf) }
}

pub fn Block.group(take name: Text, style: Style, take children: List<Block<Leaf>>) -> Block<Leaf> {
  Block { name, style, content: :children(children) }
}

// A block that sets its columns side by side, from left to right.
pub fn Block.row(take name: Text, style: Style, take columns: List<Column<Leaf>>) -> Block<Leaf> {
  Block { name, style, content: :columns(columns) }
}

// A group of stacked blocks that stands in a row. The block comes last, since `==` then needs less
// stack for each level.
pub data Column<Leaf: Owned> { align: Align, block: Block<Leaf> }
  where block.content is :children(_)

pub fn Column.new(
  take name: Text,
  style: Style,
  take children: List<Block<Leaf>>,
  align: Align = :top,
) -> Column<Leaf> {
  Column { block: Block.group(name, style, children), align }
}

// Gives the same answer as `==`, which recurses, and so runs out of stack on deep documents.
pub fn Block.equals<Leaf: Owned + Equal>(self, other: Block<Leaf>) -> Bool {
  claim result == (self == other)

  // The pairs from `next` on are still to be compared.
  var pairs: List<Pair<Leaf>> = [Pair { a: self, b: other }], next: Size = 0
  while pairs.get(next) is some(Pair { a, b }) {
    invariant next <= pairs.size and (self == other) == are_equal(pairs[next..])
    decreases Size.max_items() - next

    next += 1
    if a.name != b.name or a.style != b.style { return false }
    match a.content {
      :leaf(leaf) => if not (b.content is :leaf(its) and leaf == its) { return false }
      :children(children) => {
        :children(others) = b.content else return false
        if children.size != others.size { return false }
        for at, child in children { pairs.push(Pair { a: child, b: others[at] }) }
      }
      :columns(columns) => {
        :columns(others) = b.content else return false
        if columns.size != others.size { return false }
        for at, column in columns {
          if column.align != others[at].align { return false }
          pairs.push(Pair { a: column.block, b: others[at].block })
        }
      }
    }
  }

  true
}

data Pair<Leaf: Owned> { a: read Block<Leaf>, b: read Block<Leaf> }

spec fn are_equal<Leaf: Owned + Equal>(pairs: [Pair<Leaf>]) -> Bool {
  every pair in pairs { pair.a == pair.b }
}

// A column's position in its row, and where it sets its content.
pub data Seat { index: Size, align: Align }

// Only a column has a seat.
pub data Entry<Leaf: Owned> { block: read Block<Leaf>, parent: BlockId?, seat: Seat? = none }

// The styles of a row's columns. Any other block has none.
internal fn Block.column_styles(self) -> List<Style> {
  claim result == line_of(self, 0, none).columns

  if @content is :columns(columns) { columns.map(column => column.block.style) } else { [] }
}

// Lists this block and all that are inside it, so that a block's id is its position in the list.
pub fn Block.in_order(self) -> List<Entry<Leaf>> {
  claim terminates
  claim never panics
  claim lists(result, outline(self, 0))
  claim every row, line in outline(self, 0) {
    every index in 0..line.columns.size { has_column(result, row, index) }
  }

  // This doesn't recurse, since a stranger's mail can be nested to any depth.
  var entries = List<Entry<Leaf>>()
  var waiting: List<Entry<Leaf>> = [Entry { block: self, parent: none }]
  spec var done: [Line<Leaf>] = []
  spec var depths: [Int] = [0]
  while waiting.pop() is some(entry) {
    invariant lists(entries, done) and can_follow(waiting, depths, done)
    invariant identical(done + still_to_list(waiting, depths), outline(self, 0))
    invariant has_columns(done, entries, waiting)

    // By the invariants, there is exactly one pass for each block. `stet add` doesn't read those,
    // so the measure is one that it can check by itself.
    decreases Size.max_items() - entries.size

    spec depth = depths[waiting.size]
    spec done += [line_of(entry.block, depth, entry.seat)]
    spec depths = depths[..waiting.size]
    id = entries.size
    entries.push(entry)
    spec later = still_to_list(waiting, depths)
    match entry.block.content {
      :leaf(_) => {}
      :children(children) => for at, child in reverse children {
        invariant can_follow(waiting, depths, done) and every each in depths { each <= depth + 1 }
        invariant has_columns(done[..id], entries, waiting)
        invariant identical(
          still_to_list(waiting, depths),
          outline_all(children_of(entry.block)[at..], depth + 1) + later,
        )

        waiting.push(Entry { block: child, parent: id })
        spec depths += [depth + 1]
      }
      :columns(columns) => for index, column in reverse columns {
        invariant can_follow(waiting, depths, done) and every each in depths { each <= depth + 1 }
        invariant has_columns(done[..id], entries, waiting)
        invariant every listed in index..columns_of(entry.block).size {
          has_column(waiting, id, listed)
        }

        invariant identical(
          still_to_list(waiting, depths),
          outline_columns(columns_of(entry.block), index, depth + 1) + later,
        )

        waiting.push(Entry {
          block: column.block,
          parent: id,
          seat: Seat { index, align: column.align },
        })

        spec depths += [depth + 1]
      }
    }
  }

  entries
}

// Whether each waiting entry would have the right parent if it came next. The deepest are last.
spec fn can_follow<Leaf: Owned>(waiting: [Entry<Leaf>], depths: [Int], done: [Line<Leaf>]) -> Bool {
  waiting.size == depths.size
    and (every j in 0..depths.size {
      every i in 0..j { 0 < depths[i] <= depths[j] }
    })
    and every at, entry in waiting {
      depths[at] >= 0
        and is_parent(done, done.size, depths[at], entry.parent)
        and is_seated(done, line_of(entry.block, depths[at], entry.seat), entry.parent)
    }
}

// Whether each column of the rows so far is listed or waiting.
spec fn has_columns<Leaf: Owned>(
  done: [Line<Leaf>],
  entries: [Entry<Leaf>],
  waiting: [Entry<Leaf>],
) -> Bool {
  every row, line in done {
    every index in 0..line.columns.size {
      has_column(entries, row, index) or has_column(waiting, row, index)
    }
  }
}

spec fn still_to_list<Leaf: Owned>(waiting: [Entry<Leaf>], depths: [Int]) -> [Line<Leaf>] {
  last = waiting.size - 1
  if not 0 <= last < depths.size { return [] }
  outline_at(waiting[last].block, depths[last], waiting[last].seat)
    + still_to_list(waiting[..last], depths[..last])
}
