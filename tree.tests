fn leaf(name: Text) -> Block<Int> { Block.leaf(name, Style {}, 0) }

test "each block is listed before its children, and after its earlier siblings' children" {
  list = Block.group("list", Style {}, [leaf("first"), leaf("second")])
  root = Block.group("body", Style {}, [leaf("title"), list, leaf("footer")])
  entries = root.in_order()
  expect entries.map(entry => entry.block.name)
    == ["body", "title", "list", "first", "second", "footer"]
  expect entries.map(entry => entry.parent) == [none, 0, 0, 2, 2, 0]
}

test "a row is followed by each column and what it holds" {
  columns = [Column.new("A", Style {}, [leaf("a")]), Column<Int>.new("B", Style {}, [], :bottom)]
  root = Block.row("row", Style {}, columns)
  entries = root.in_order()
  expect entries.map(entry => entry.block.name) == ["row", "A", "a", "B"]
  expect entries.map(entry => entry.parent) == [none, 0, 1, 0]
  expect entries.map(entry => entry.seat)
    == [none, Seat { index: 0, align: :top }, none, Seat { index: 1, align: :bottom }]
}
