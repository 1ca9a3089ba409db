import ./style { Margins, Padding }

fn slots(styles: [Style], width: Length) -> List<Slot> { divide(styles, Space { width }, 0) }

fn widths(styles: [Style], width: Length = 300) -> List<Int> {
  slots(styles, width).map(slot => Int(slot.sizes.width))
}

fn right_margins(styles: [Style], width: Length = 300) -> List<Int> {
  slots(styles, width).map(slot => Int(slot.sizes.margin.right))
}

fn at_most(width: Length) -> Style { Style { max_width: :fixed(width) } }
fn at_least(width: Length) -> Style { Style { min_width: :fixed(width) } }
const plain = Style {}

test "automatic columns get the same content width, out of what the rest leave" {
  fixed = Style { width: :fixed(60), margin: Margins { right: :fixed(10) } }
  styles = [fixed, Style { padding: Padding.all(5) }, plain]
  expect widths(styles, 301) == [60, 111, 110]
  expect slots(styles, 301).map(slot => slot.content_x) == [0, 75, 191]
}

test "each share is held within the column's own limits" {
  expect widths([at_most(40), at_least(150), plain]) == [40, 150, 110]
  expect widths([at_most(40), at_least(110), plain]) == [40, 130, 130]
  expect widths([Style { width: :percent(50), max_width: :fixed(20) }, plain]) == [20, 280]
  expect widths([Style { ..at_most(5), min_width: :fixed(10) }, plain]) == [10, 290]
}

test "the last right margin is what's left" {
  expect widths([at_most(40), at_least(150), plain], 100) == [0, 150, 0]
  expect right_margins([at_most(40), at_least(150), plain], 100) == [0, 0, -50]

  narrow = [at_most(40); 3]
  expect slots(narrow, 300).map(slot => slot.content_x) == [0, 40, 80]
  expect right_margins(narrow) == [0, 0, 180]
}

test "odd units go from the left, to the columns that a larger share would widen" {
  expect widths([plain, plain, plain], 302) == [101, 101, 100]
  expect widths([at_least(101), plain, plain], 301) == [101, 100, 100]
  expect widths([at_least(101), plain, plain], 302) == [101, 101, 100]
  expect widths([at_most(100), plain, plain], 301) == [100, 101, 100]
}

test "side margins don't merge, and automatic ones are 0" {
  spaced = Style { margin: Margins { left: :fixed(10), right: :percent(10) } }
  expect slots([spaced, spaced], 300).map(slot => slot.content_x) == [10, 160]
  expect right_margins([spaced, spaced]) == [30, 30]

  centered = Style { width: :fixed(50), margin: Margins { left: :auto, right: :auto } }
  expect slots([centered, centered], 300).map(slot => slot.content_x) == [0, 50]
}

test "a border-box limit counts the padding, though a share doesn't" {
  boxed = Style { box_sizing: :border_box, padding: Padding.all(10) }
  expect widths([boxed, plain]) == [140, 140]
  expect widths([Style { ..boxed, max_width: :fixed(100) }, plain]) == [80, 200]
}

test "the column that's too large is named" {
  expect widths([plain], max_length) == [max_length]
  expect widths([plain, Style { width: :percent(200) }], max_length) fails ColumnTooLarge {
    index: 1,
  }

  stretched = Style { margin: Margins { right: :fixed(-1) } }
  expect widths([at_most(0), stretched], max_length) fails ColumnTooLarge { index: 1 }
  expect widths([at_least(max_length), at_least(1), plain]) fails ColumnTooLarge { index: 2 }
}

test "widths may add up to more than an Int holds" {
  overlaid = Style { margin: Margins { right: :fixed(-max_length) } }
  expect widths(List.filled(20_000, overlaid), 0).all(width => width == max_length)
}
