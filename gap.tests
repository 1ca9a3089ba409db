// Each margin belongs to the block whose number is its position in the list.
fn merge(sizes: [Offset]) -> Gap {
  var gap = Gap.new()
  for block, size in sizes { gap.add(Margin { block, side: :top, size }) }
  gap
}

expect merge([]).size() == 0
expect merge([10, 30, 20]).size() == 30
expect merge([-10, -30, -20]).size() == -30
expect merge([10, -4, 30, -12]).size() == 18
expect merge([5, -20]).size() == -15

test "the two margins that decide the size are named, and the first wins a tie" {
  gap = merge([10, 30, -12, 30, -12, -4])
  expect gap.largest_positive == Margin { block: 1, side: :top, size: 30 }
  expect gap.most_negative == Margin { block: 2, side: :top, size: -12 }
}

test "margins that cancel out are still named, but a margin of 0 isn't" {
  gap = merge([8, 0, -8])
  expect gap.size() == 0
  expect gap.margins.map(margin => margin.block) == [0, 2]
}

test "the order of the margins doesn't affect the size" (sizes: List<Offset>) {
  expect merge(sizes).size() == merge(sizes.sorted()).size()
}
