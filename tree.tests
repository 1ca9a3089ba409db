fn leaf(name: Text) -> Block<Int> { Block.leaf(name, Style {}, 0) }

test "each block is listed before its children, and after its earlier siblings' children" {
  list = Block.group("list", Style {}, [leaf("first"), leaf("second")])
  root = Block.group("body", Style {}, [leaf("title"), list, leaf("footer")])
  entries = root.in_order()
  expect entries.map(entry => entry.block.name)
    == ["body", "title", "list", "first", "second", "footer"]
  expect entries.map(entry => entry.parent) == [none, 0, 0, 2, 2, 0]
}

test "a row is followed by each column and what it holds" {
  columns = [Column.new("A", Style {}, [leaf("a")]), Column<Int>.new("B", Style {}, [], :bottom)]
  root = Block.row("row", Style {}, columns)
  entries = root.in_order()
  expect entries.map(entry => entry.block.name) == ["row", "A", "a", "B"]
  expect entries.map(entry => entry.parent) == [none, 0, 1, 0]
  expect entries.map(entry => entry.seat)
    == [none, Seat { index: 0, align: :top }, none, Seat { index: 1, align: :bottom }]
}

// Documents that each differ from another in just one way, at the top or further down.
fn variants() -> List<Block<Int>> {
  (plain, wide) = (Style {}, Style { width: :fixed(1) })
  a = leaf("a")
  inner: List<Block<Int>> = [
    a,
    leaf("b"),
    Block.leaf("a", wide, 0),
    Block.leaf("a", plain, 1),
    Block.group("a", plain, []),
    Block.group("a", plain, [a]),
    Block.group("a", plain, [a, a]),
    Block.group("a", plain, [a, leaf("b")]),
    Block.group("a", plain, [Block.group("a", plain, [a])]),
    Block.row("a", plain, []),
    Block.row("a", plain, [Column.new("a", plain, [])]),
    Block.row("a", plain, [Column.new("b", plain, [])]),
    Block.row("a", plain, [Column.new("a", wide, [])]),
    Block.row("a", plain, [Column.new("a", plain, [], :bottom)]),
    Block.row("a", plain, [Column.new("a", plain, [a])]),
    Block.row("a", plain, [Column.new("a", plain, []), Column.new("a", plain, [])]),
  ]

  inner + inner.map(block => Block.row("row", plain, [Column.new("A", plain, [a, block, a])]))
}

test "documents are equal only if nothing in them differs" {
  for at, document in variants() {
    for other_at, other in variants() { expect document.equals(other) == (at == other_at) }
  }
}

test "comparing gives the same answers as ==" (a: Block<F64>, b: Block<F64>) {
  expect a.equals(b) == (a == b) and a.equals(copy a) == (a == copy a)
}
