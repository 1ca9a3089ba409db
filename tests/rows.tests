import blockflow {
  Block, Layout, LayoutError, Margins, Padding, Rect, Space, Style, lay_out, max_length,
}
import ./helpers {
  column, frame, group, id_of, insertions, leaf, margins, page_in_words, page_of, reasons,
  rectangles, row, tops,
}

fn heights(layout: Layout, names: [Str]) -> List<Int> {
  names.map(name => Int(frame(layout, name).height))
}

fn letterhead() -> Block<Int> {
  row("row", [
    column("A", [leaf("a", 40)], Style {
      width: :fixed(60),
      margin: Margins { right: :fixed(10) },
    }),
    column("B", [leaf("b", 20)], Style { padding: Padding.all(5) }),
    column("C", [leaf("c", 50)]),
  ])
}

test "columns share a row's width, and are as tall as the tallest" {
  layout = page_of([letterhead()], 301)
  expect frame(layout, "row") == Rect { x: 0, y: 0, width: 301, height: 50 }
  expect frame(layout, "A") == Rect { x: 0, y: 0, width: 60, height: 50 }
  expect frame(layout, "B") == Rect { x: 70, y: 0, width: 121, height: 50 }
  expect frame(layout, "C") == Rect { x: 191, y: 0, width: 110, height: 50 }
  expect frame(layout, "b") == Rect { x: 75, y: 5, width: 111, height: 20 }
}

test "the leaves in a row are measured once, in order, at their columns' widths" {
  var calls = List<(Int, Int)>()
  _ = lay_out(
    group("body", [letterhead(), leaf("q", 1)]),
    Space { width: 301 },
    (height, width) => {
      calls.push((height, width))
      height
    },
  )

  expect calls == [(40, 60), (20, 111), (50, 110), (1, 301)]
}

test "a column keeps its width with nothing in it" {
  spacers = row("row", [
    column("A", [], Style { max_width: :fixed(40) }),
    column("B", [], Style { min_width: :fixed(150) }),
    column("C"),
  ])
  expect page_of([spacers]).blocks[2..].map(block => block.frame.width) == [40, 150, 110]

  narrow = page_of([spacers], 100)
  expect narrow.blocks[2..].map(block => block.frame.width) == [0, 150, 0]
  expect narrow.blocks[id_of(narrow, "C")].margin.right == -50
}

fn between_paragraphs() -> List<Block<Int>> {
  only = column("A", [leaf("a", 10, margins(30, 6))], margins(4, 0))
  [leaf("p", 10, margins(0, 20)), row("row", [only], margins(15, 8)), leaf("q", 10, margins(12, 0))]
}

test "a row's margins merge, and those of a column and inside it don't" {
  layout = page_of(between_paragraphs())
  expect tops(layout, ["row", "A", "a", "q"]) == [30, 34, 64, 92]
  expect heights(layout, ["row", "A"]) == [50, 46]
  expect layout.gap_above(id_of(layout, "A")).margins.map(margin => margin.size) == [4]
  expect layout.gap_below(id_of(layout, "a")).margins.map(margin => margin.size) == [6]
}

fn aligned() -> List<Block<Int>> {
  columns = [
    column("A", [leaf("a", 20)], align: :middle),
    column("B", [leaf("b", 51)]),
    column("C", [leaf("c", 20)], align: :bottom),
    column("D", [leaf("d", 20)], Style { max_height: :fixed(30) }),
  ]
  [row("row", columns), leaf("q", 10)]
}

test "columns grow up to their maximums, and set their content at the top, middle or bottom" {
  layout = page_of(aligned())
  expect heights(layout, ["A", "B", "C", "D"]) == [51, 51, 51, 30]
  expect tops(layout, ["a", "b", "c", "d", "q"]) == [15, 0, 31, 0, 51]
}

fn too_short() -> List<Block<Int>> {
  columns = [
    column("A", [leaf("a", 50)], align: :middle),
    column("B", [leaf("b", 10)], align: :bottom),
  ]
  [row("row", columns, Style { height: :fixed(30) }), leaf("q", 10)]
}

test "a column doesn't shrink to fit its row" {
  layout = page_of(too_short())
  expect heights(layout, ["A", "B"]) == [50, 30]
  expect tops(layout, ["a", "b", "q"]) == [0, 20, 30]
}

test "a column's percentage height is of its row, and a column that grew has none to offer" {
  half = Style { height: :percent(50) }
  columns = [column("A", [leaf("a", 1, half)], half), column("B", [leaf("b", 8, half)])]
  given = page_of([row("row", columns, Style { height: :fixed(100) })])
  expect heights(given, ["A", "a", "B", "b"]) == [50, 25, 100, 8]
  expect heights(page_of([row("row", columns)]), ["A", "a", "B", "b"]) == [8, 1, 8, 8]
}

fn around(middle: List<Block<Int>>) -> List<Block<Int>> {
  [leaf("p", 10, margins(0, 20))] + middle + [leaf("q", 10, margins(15, 0))]
}

test "margins merge through an empty row" {
  layout = page_of(around([row("row", [column("A"), column("B", [group("b", [])])])]))
  expect frame(layout, "A") == Rect { x: 0, y: 30, width: 150, height: 0 }
  expect frame(layout, "B") == Rect { x: 150, y: 30, width: 150, height: 0 }
  expect frame(layout, "q").y == 30
  expect frame(page_of(around([])), "q").y == 30
  expect frame(page_of(around([row("row", [])])), "q").y == 30
  expect frame(page_of(around([row("row", [column("A", [], margins(5, -5))])])), "q").y == 30
}

test "a row with no height isn't empty if one of its columns isn't" {
  inside = each(
    column("A", [leaf("a", 7)]),
    column("A", [leaf("a", 7, margins(0, -7))]),
    column("A", [], Style { padding: Padding.all(1) }),
    column("A", [group("a", [], margins(3, 0))]),
    column("A", [], margins(-5, 0)),
  )
  expect frame(page_of(around([row("row", [inside], Style { height: :fixed(0) })])), "q").y == 45
}

test "an empty row takes its columns along to its parent's top" {
  empty = row("row", [column("A", [group("a", [])])])
  expect tops(page_of([empty, leaf("q", 10, margins(30, 0))]), ["row", "A", "a"]) == [30, 30, 30]
}

fn nested(last: Int = 30) -> List<Block<Int>> {
  inner =
    row("inner", [column("C", [leaf("c", 10)], align: :bottom), column("D", [leaf("d", last)])])
  columns = [
    column("A", [leaf("a", 60)], Style { width: :percent(25) }),
    column("B", [inner], align: :middle),
  ]
  [row("outer", columns)]
}

test "a row inside a column moves with that column's content" {
  layout = page_of(nested(), 400)
  expect (frame(layout, "A").width, frame(layout, "B").width) == (100, 300)
  expect frame(layout, "inner") == Rect { x: 100, y: 15, width: 300, height: 30 }
  expect frame(layout, "c") == Rect { x: 100, y: 35, width: 150, height: 10 }
  expect frame(layout, "d") == Rect { x: 250, y: 15, width: 150, height: 30 }
}

test "an empty block moves nothing, wherever it's put in a column" {
  children: List<Block<Int>> = each(
    copy [letterhead()][..],
    between_paragraphs(),
    aligned(),
    too_short(),
    around([row("row", [column("A"), column("B", [group("b", [])])])]),
    nested(),
  )

  for changed in insertions(group("body", children), group("extra", [])) {
    layout = lay_out(changed, Space { width: 300 }, (height, _) => height)
    expect rectangles(layout) == rectangles(page_of(children))
  }
}

test "content that's less than 0 high still ends at its column's bottom" {
  pulled = column("A", [leaf("a", 10, margins(-30, 0))], align: :bottom)
  expect frame(page_of([row("row", [pulled, column("B", [leaf("b", 50)])])]), "a").bottom() == 50
}

test "a column's content can't reach further than the limit from its start" {
  high = leaf("p", 1, margins(0, -max_length))
  spilling = column("A", [leaf("a", max_length), leaf("b", 1)], Style { height: :fixed(1) })
  expect page_of([high, row("row", [spilling])]) fails LayoutError {
    name: "b",
    problem: :too_large,
    ..,
  }
}

test "an error in a row names the block that it's about" {
  expect page_of(nested(-1), 400) fails LayoutError(error)
    and error == LayoutError { block: 9, name: "d", problem: :negative_height(-1) }

  wide = column("B", [], Style { width: :percent(200) })
  first = column("A", [row("inner", [column("C"), column("D")])])
  expect page_of([row("row", [first, wide])], max_length) fails LayoutError(error)
    and error == LayoutError { block: 6, name: "B", problem: :too_large }

  tall = column("A", [leaf("a", max_length)])
  expect page_of([row("row", [tall, tall])]).height == max_length
  expect page_of([leaf("p", 1), row("row", [tall])]) fails LayoutError { name: "row", .. }
}

test "distances are explained into a column and out of one" {
  layout = page_of(between_paragraphs())
  gap = "20 = p's bottom margin (20), absorbing row's top margin (15)"
  expect try reasons(layout, "p", "A") == [gap, "4 = A's top margin (4)"]
  expect try reasons(layout, "p", "a")
    == [gap, "4 = A's top margin (4)", "30 = a's top margin (30)"]
  expect try reasons(layout, "a", "q")
    == ["6 = a's bottom margin (6)", "12 = q's top margin (12), absorbing row's bottom margin (8)"]
}

test "room around a column's content is unfilled, and so is what a column leaves of its row" {
  layout = page_of([leaf("p", 0)] + aligned())
  expect try reasons(layout, "p", "a") == ["15 = A's unfilled height"]
  expect try reasons(layout, "a", "q") == ["16 = A's unfilled height"]
  expect try reasons(layout, "d", "q") == ["10 = D's unfilled height", "21 = row's unfilled height"]
}

test "there's no distance between columns of one row, or the blocks in them" {
  layout = page_of(aligned())
  expect reasons(layout, each("A", "a"), each("B", "b", "D", "d")) is none
  expect reasons(page_of(nested()), each("a", "c"), "d") is none
}

test "an explanation that passes a row follows the column that was tallest" {
  expect page_in_words(page_of(aligned())) == ["51 = b's content", "10 = q's content"]
  expect page_in_words(page_of(too_short()))
    == ["50 = a's content", "-20 = row's overflow", "10 = q's content"]
  expect page_in_words(page_of(nested(70))) == ["70 = d's content"]

  // B and C tie, with their margins.
  columns = [
    column("A", [leaf("a", 9)]),
    column("B", [leaf("b", 5)], margins(0, 5)),
    column("C", [leaf("c", 10)]),
  ]
  expect try reasons(page_of([leaf("p", 1), row("row", columns), leaf("q", 1)]), "p", "q")
    == ["5 = b's content", "5 = B's bottom margin (5)"]
}

test "distances are explained through any number of rows" {
  layout =
    page_of([leaf("p", 1)] + nested() + [row("next", [column("E", [leaf("e", 1, margins(2, 0))])])])
  expect try reasons(layout, "p", "c") == ["15 = B's unfilled height", "20 = C's unfilled height"]
  expect try reasons(layout, "c", "e") == ["15 = B's unfilled height", "2 = e's top margin (2)"]
}

test "an empty row divides the gap that it lies in" {
  columns = [column("A", [group("a", [])], margins(5, -5))]
  layout =
    page_of([leaf("p", 10, margins(0, 10)), row("row", columns), leaf("q", 10, margins(30, 0))])
  expect try reasons(layout, "p", "a") == ["10 = p's bottom margin (10)", "5 = A's top margin (5)"]
  expect (try layout.between(id_of(layout, "a"), id_of(layout, "q"))).map(band => band.size())
    == [-5, 20]
  expect try reasons(layout, "p", "q")
    == ["30 = q's top margin (30), absorbing p's bottom margin (10)"]
}

test "a margin under a column's last block is cut off as it is in any block" {
  columns = [column("A", [leaf("a", 40, margins(0, -10))]), column("B", [leaf("b", 60)])]
  expect try reasons(page_of([row("row", columns), leaf("q", 1)]), "a", "q") == [
    "-10 = a's bottom margin (-10)",
    "10 = margins cut off by A's height",
    "20 = A's unfilled height",
  ]
}
