// Worked examples that combine several rules, with their exact answers.

import blockflow { LayoutError, Margins, Padding, Rect, Space, Style, lay_out, max_length }
import ./helpers {
  canvas_edges, column, frame, group, id_of, leaf, margins, page_in_words, page_of, reasons, row,
  tops,
}

test "a centered row with a minimum height and padding is filled by its columns" {
  style = Style {
    margin: Margins { left: :auto, right: :auto },
    padding: Padding.all(5),
    width: :fixed(200),
    min_height: :fixed(50),
  }

  columns = [
    column("A", [leaf("a", 10)], Style { width: :percent(25) }),
    column("B", [leaf("b", 30)], align: :bottom),
  ]
  layout = page_of([row("row", columns, style), leaf("q", 10)])
  expect frame(layout, "row") == Rect { x: 45, y: 0, width: 210, height: 60 }
  expect frame(layout, "A") == Rect { x: 50, y: 5, width: 50, height: 50 }
  expect frame(layout, "b") == Rect { x: 100, y: 25, width: 150, height: 30 }
  expect frame(layout, "q").y == 60
  expect try reasons(layout, "a", "q") == ["40 = A's unfilled height", "5 = row's bottom padding"]
}

test "columns that stick out above and beside their row are on the canvas" {
  columns = [
    column("A", [leaf("a", 10)], Style { ..margins(-4, 0), width: :fixed(200) }),
    column("B", [leaf("b", 20)], Style { width: :fixed(200) }),
  ]
  layout = page_of([row("row", columns)])
  expect frame(layout, "A") == Rect { x: 0, y: -4, width: 200, height: 24 }
  expect layout.blocks[id_of(layout, "B")].margin.right == -100
  expect layout.height == 20 and canvas_edges(layout) == (0, -4, 400, 20)
}

test "a leaf that hides its content keeps its margins apart" {
  layout = page_of([leaf("a", 10), leaf("h", 25, Style { ..margins(3, 4), max_height: :fixed(0) })])
  expect frame(layout, "h") == Rect { x: 0, y: 13, width: 300, height: 0 }
  expect layout.height == 17 and canvas_edges(layout) == (0, 0, 300, 38)
  expect page_in_words(layout) == [
    "10 = a's content",
    "3 = h's top margin (3)",
    "25 = h's content",
    "-25 = h's overflow",
    "4 = h's bottom margin (4)",
  ]
}

test "a document that's one empty block lies after its top margin" {
  layout = lay_out(group("body", [], margins(5, 20)), Space { width: 300 }, (height, _) => height)
  expect frame(layout, "body").y == 5 and layout.height == 20
  expect page_in_words(layout)
    == ["20 = body's bottom margin (20), absorbing body's top margin (5)"]
}

test "a document can be one leaf, on a page with no width" {
  layout = lay_out(leaf("a", 10, margins(5, 20)), Space { width: 0 }, (height, _) => height)
  expect frame(layout, "a") == Rect { x: 0, y: 5, width: 0, height: 10 }
  expect canvas_edges(layout) == (0, 0, 0, 35)
}

test "an empty group lies below its parent's spacing, and its own has no effect" {
  inner = group("inner", [leaf("e", 0, margins(0, 2)), leaf("f", 0)], Style { spacing: 30 })
  layout = page_of([group("outer", [leaf("a", 10), inner, leaf("b", 10)], Style { spacing: 8 })])
  expect tops(layout, ["inner", "e", "f", "b"]) == [18, 18, 18, 18]
  expect try reasons(layout, "a", "b")
    == ["8 = outer's spacing (8), absorbing e's bottom margin (2)"]
  expect (try reasons(layout, "e", "f")).is_empty()
}

test "a spacing merges with a row's margins, and not with its column's" {
  middle = row("row", [column("A", [leaf("b", 10)], margins(3, 0))], margins(0, 12))
  layout = page_of([group("list", [leaf("a", 10), middle, leaf("c", 10)], Style { spacing: 8 })])
  expect tops(layout, ["row", "b", "c"]) == [18, 21, 43]
  expect try reasons(layout, "a", "c") == [
    "8 = list's spacing (8)",
    "3 = A's top margin (3)",
    "10 = b's content",
    "12 = row's bottom margin (12), absorbing list's spacing (8)",
  ]
}

test "an error for a document that's too large names the block and the limit" {
  expect page_of([leaf("a", max_length), leaf("b", 1)]) fails LayoutError(error)
    and "{error}" == "can't lay out block 2 (b): a size or a position is beyond 1000000000000000"
}
