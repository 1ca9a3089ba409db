import blockflow {
  Block, LayoutError, Margins, Padding, Rect, Sides, Space, Style, lay_out, max_length,
}
import ./helpers { frame, group, leaf, margins, page_of, tops_and_heights }

test "the margins of siblings merge" {
  layout = page_of([
    leaf("a", 10, margins(0, 20)),
    leaf("b", 10, margins(30, 15)),
    leaf("c", 10, margins(-5, 0)),
  ])
  expect tops_and_heights(layout) == [(0, 70), (0, 10), (40, 10), (60, 10)]
}

test "margins merge through any number of levels, but not with the page" {
  inner = group("inner", [leaf("a", 10, margins(30, 40))], margins(-4, 5))
  layout = page_of([inner], style: margins(8, 8))
  expect tops_and_heights(layout) == [(26, 10), (26, 10), (26, 10)]
  expect layout.height == 76
}

test "an empty block lies after the margins that come before its bottom one" {
  empty = group("empty", [leaf("nothing", 0, margins(0, 25))], margins(15, 40))
  layout = page_of([leaf("a", 10, margins(0, 10)), empty, leaf("b", 10, margins(-3, 0))])
  expect tops_and_heights(layout) == [(0, 57), (0, 10), (35, 0), (35, 0), (47, 10)]
}

test "an empty first child starts where its parent does, and its margins push the parent down" {
  layout = page_of([group("empty", [], margins(5, 20)), leaf("a", 10, margins(30, 0))])
  expect tops_and_heights(layout) == [(30, 10), (30, 0), (30, 10)]
}

test "a block with a minimum height isn't empty, and one with a height of 0 can be" {
  spacer = Style { ..margins(10, 10), min_height: :fixed(1) }
  expect frame(page_of([group("spacer", [], spacer), leaf("a", 5)]), "a").y == 21

  flat = Style { ..margins(10, 10), height: :fixed(0) }
  expect frame(page_of([group("flat", [], flat), leaf("a", 5)]), "a").y == 10
  expect frame(page_of([leaf("flat", 7, flat), leaf("a", 5)]), "a").y == 20
}

test "negative margins can pull content off the page, but make no height negative" {
  layout = page_of([leaf("a", 10, margins(-50, 0)), leaf("b", 10, margins(-30, 7))])
  expect tops_and_heights(layout) == [(-50, 0), (-50, 10), (-70, 10)]
  expect layout.height == 0
}

test "a child is placed inside its parent's border and padding" {
  card = Style {
    margin: Margins { top: :fixed(5), left: :auto, right: :auto },
    border: Sides { top: 1, right: 2, bottom: 3, left: 4 },
    padding: Padding.all(10),
    width: :percent(50),
  }

  text = Style { margin: Margins { top: :percent(10), left: :fixed(7) } }
  layout = page_of([group("card", [leaf("text", 20, text)], card)], 200)
  expect layout.blocks[1].frame == Rect { x: 37, y: 5, width: 126, height: 54 }
  expect layout.blocks[1].content == Rect { x: 51, y: 16, width: 100, height: 30 }
  expect layout.blocks[2].frame == Rect { x: 58, y: 26, width: 93, height: 20 }
}

test "percentage heights pass down from the page, and stop at an automatic height" {
  half = Style { height: :percent(50) }
  root = group("root", [leaf("a", 1, half), group("auto", [leaf("b", 1, half)])], half)
  layout = lay_out(root, Space { width: 200, height: 400 }, (height, _) => height)
  expect tops_and_heights(layout) == [(0, 200), (0, 100), (100, 1), (100, 1)]
}

test "each leaf is measured once, in order, at the width of its content" {
  padded = Style { padding: Padding.all(10), height: :fixed(5) }
  root = group("root", [leaf("a", 1), group("quote", [leaf("b", 2, padded)], padded), leaf("c", 3)])
  var calls = List<(Int, Int)>()
  _ = lay_out(root, Space { width: 200 }, (height, width) => {
    calls.push((height, width))
    height
  })

  expect calls == [(1, 200), (2, 160), (3, 200)]
}

data MissingFont {}

test "a failure to measure is passed on" {
  expect lay_out(
    leaf("a", 1),
    Space { width: 200 },
    (_, _) => fail MissingFont {},
  ) fails MissingFont {}
}

test "a block that can't be laid out is named" {
  negative = LayoutError { block: 2, name: "b", problem: :negative_height(-1) }
  expect page_of([leaf("a", 1), leaf("b", -1)]) fails LayoutError(error) and error == negative
  expect "{negative}" == "can't lay out block 2 (b): its height was measured as -1"

  expect page_of([leaf("a", max_length)]).height == max_length
  expect page_of([leaf("a", Int.max_value())]) fails LayoutError {
    name: "a",
    problem: :too_large,
    ..,
  }

  expect page_of([leaf("a", max_length), leaf("b", 1)]) fails LayoutError { name: "b", .. }
  expect page_of([leaf("a", max_length, margins(0, 1))]) fails LayoutError { name: "body", .. }
  expect page_of([
    leaf("a", 1, Style { ..margins(1, 0), min_height: :fixed(max_length) }),
  ]) fails LayoutError { name: "a", .. }

  wide = Style { width: :percent(100_000_000) }
  expect page_of([group("a", [group("b", [leaf("c", 1, wide)], wide)], wide)]) fails LayoutError {
    name: "c",
    ..,
  }
}

test "nesting isn't limited by the stack" {
  var root = leaf("text", 10)
  for _ in 0..100_000 { root = Block.group("quote", margins(3, 3), [root]) }
  expect lay_out(root, Space { width: 200 }, (height, _) => height).height == 16
}
