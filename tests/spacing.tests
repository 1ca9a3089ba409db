import blockflow {
  Block, BlockId, Gap, Layout, LayoutError, Length, Margin, Padding, Style, lay_out, max_length,
}
import ./documents { emptiness, for_documents, measure }
import ./helpers {
  column, frame, group, id_of, insertions, leaf, margins, page_in_words, page_of, reasons,
  rectangles, row, tops,
}
import ./relations { is_within }

const padded = Style { padding: Padding.all(12) }

fn list(children: List<Block<Int>>, style: Style = Style {}, spacing: Length = 8) -> Block<Int> {
  group("list", children, Style { ..style, spacing })
}

test "a spacing lies between a group's blocks, and not above the first or below the last" {
  layout = page_of([list([leaf("a", 10), leaf("b", 10), leaf("c", 10)], padded)])
  expect tops(layout, ["a", "b", "c"]) == [12, 30, 48] and frame(layout, "list").height == 70
  expect try reasons(layout, "a", "b") == ["8 = list's spacing (8)"]
  expect layout.blocks[id_of(layout, "a")].margin.bottom == 0
  expect frame(page_of([list([leaf("a", 10)], padded)]), "list").height == 34
}

test "a spacing merges with the margins in its gap" {
  layout = page_of([
    list([
      leaf("a", 10, margins(0, 5)),
      leaf("b", 10),
      leaf("c", 10, margins(20, 0)),
      leaf("d", 10, margins(-3, 0)),
    ]),
  ])

  expect tops(layout, ["a", "b", "c", "d"]) == [0, 18, 48, 63]
  expect try reasons(layout, "a", "b")
    == ["8 = list's spacing (8), absorbing a's bottom margin (5)"]
  expect try reasons(layout, "b", "c") == ["20 = c's top margin (20), absorbing list's spacing (8)"]
  expect try reasons(layout, "c", "d") == ["5 = list's spacing (8) + d's top margin (-3)"]
}

test "in a tie, a spacing comes after the upper block's margin and before the lower block's" {
  layout =
    page_of([list([leaf("a", 10, margins(0, 8)), leaf("b", 10), leaf("c", 10, margins(8, 0))])])
  b = id_of(layout, "b")
  expect layout.explain_gap(layout.gap_above(b))
    == "8 = a's bottom margin (8), absorbing list's spacing (8)"
  expect layout.explain_gap(layout.gap_below(b))
    == "8 = list's spacing (8), absorbing c's top margin (8)"
}

fn nested(spacing: Length) -> List<Block<Int>> {
  inner = group("inner", [leaf("a", 10), leaf("b", 10, margins(0, 25))], Style { spacing })
  [group("outer", [leaf("p", 10), inner, leaf("q", 10)], Style { spacing: 20 })]
}

test "each group has a spacing of its own" {
  layout = page_of(nested(4))
  expect tops(layout, ["p", "a", "b", "q"]) == [0, 30, 44, 79]
  expect try reasons(layout, "b", "q")
    == ["25 = b's bottom margin (25), absorbing outer's spacing (20)"]
  expect frame(page_of(nested(0)), "b").y == 40
}

fn beside(height: Int) -> Block<Int> {
  row(
    "row",
    [
      column("A", [leaf("a", 10), leaf("b", 10)], Style { spacing: 6 }, :middle),
      column("B", [leaf("c", height)]),
    ],
    Style { spacing: 50 },
  )
}

test "a column's spacing counts toward its height and alignment, and a row's has no effect" {
  layout = page_of([beside(40)])
  expect frame(layout, each("A", "B")).width == 150 and tops(layout, ["a", "b"]) == [7, 23]

  lower = page_of([beside(20)])
  expect frame(lower, "row").height == 26
  expect page_in_words(lower) == ["10 = a's content", "6 = A's spacing (6)", "10 = b's content"]
}

test "a leaf's spacing has no effect" {
  expect page_of([leaf("a", 10, Style { spacing: 8 }), leaf("b", 10)]).height == 20
}

test "a spacing can make a group's blocks overflow" {
  layout =
    page_of([list([leaf("a", 10), leaf("b", 10)], Style { height: :fixed(20) }), leaf("q", 10)])
  expect tops(layout, ["b", "q"]) == [18, 20]
  expect try reasons(layout, "b", "q") == ["-8 = list's overflow"]
}

test "a spacing counts toward the limit on lengths only where it's used" {
  expect page_of([list([leaf("a", 10)], spacing: max_length)]).height == 10
  expect page_of([list([leaf("a", 10), leaf("b", 10)], spacing: max_length)]) fails LayoutError {
    problem: :too_large,
    ..,
  }
}

test "a program can tell a spacing from its group's own margins" {
  layout = page_of([list([leaf("a", 10), leaf("b", 10)], margins(8, 8))])
  id = id_of(layout, "list")
  expect layout.gap_above(id).margins == [Margin { block: id, side: :top, size: 8 }]
  expect layout.gap_below(id + 1).margins == [Margin { block: id, side: :spacing, size: 8 }]
  expect layout.gap_below(id).margins == [Margin { block: id, side: :bottom, size: 8 }]
}

test "an empty block with no margins moves nothing, even as the first or the last in a spaced group" {
  plain = leaf("extra", 0)
  extra = each(
    plain,
    group("extra", [plain, plain], Style { spacing: 30 }),
    row("extra", [column("extra", [plain], margins(5, -5))]),
  )

  items = [leaf("a", 10), leaf("empty", 0), leaf("b", 10)]
  root =
    group("all", [leaf("p", 10), list(items, each(Style {}, padded)), beside(20), leaf("q", 10)])
  before = page_of([root])
  for changed in insertions(root, extra) {
    after = page_of([changed])
    expect rectangles(after) == rectangles(before) and page_in_words(after) == page_in_words(before)
  }
}

test "empty blocks between two others share their spacing, and lie below it" {
  inside = group("inside", [leaf("deep", 0)])
  items = [leaf("a", 10, margins(0, -3)), leaf("blank", 0), inside, leaf("b", 10, margins(20, 0))]
  layout = page_of([each(list(items), row("row", [column("list", items, Style { spacing: 8 })]))])
  expect tops(layout, ["blank", "inside", "deep", "b"]) == [15, 15, 15, 27]
  expect try reasons(layout, "a", "blank") == ["5 = list's spacing (8) + a's bottom margin (-3)"]
  expect (try reasons(layout, "blank", "inside")).is_empty()
  expect try reasons(layout, "a", "b")
    == ["17 = b's top margin (20) + a's bottom margin (-3), absorbing list's spacing (8)"]
}

test "there's no spacing beside an empty block that's first or last" {
  items = [leaf("first", 0), leaf("a", 10), leaf("last", 0)]
  layout = page_of([group("outer", [list(items), leaf("q", 10)], Style { spacing: 3 })])
  expect tops(layout, ["first", "a", "last", "q"]) == [0, 0, 10, 13]
  expect try reasons(layout, "a", "q") == ["3 = outer's spacing (3)"]
}

test "an empty block that has a margin leaves no spacing over at the end of a list" {
  e = leaf("e", 0, margins(0, 1))
  layout = page_of([list([leaf("a", 10), e], padded)])
  expect tops(layout, ["a", "e"]) == [12, 22] and frame(layout, "list").height == 35
  expect frame(page_of([list([e, leaf("f", 0, margins(2, 0))], padded)]), "list").height == 26
}

test "an empty block that has a margin puts no spacing above a list" {
  layout = page_of([leaf("p", 10), list([leaf("e", 0, margins(0, 1)), leaf("a", 10)])])
  expect tops(layout, ["list", "e", "a"]) == [11, 11, 11]
  expect layout.explain_gap(layout.gap_above(id_of(layout, "a"))) == "1 = e's bottom margin (1)"
}

test "a spacing passes over an empty block, whether its margin is on it or inside it" {
  rule = each(leaf("rule", 0, margins(2, 0)), group("rule", [leaf("", 0, margins(0, 2))]))
  expect frame(page_of([list([rule, leaf("a", 10)], padded)]), "a").y == 14
  expect frame(page_of([list([leaf("a", 10), rule], padded)]), "list").height == 36
}

fn around_empty(style: Style) -> Layout {
  page_of([list([leaf("a", 10), leaf("e", 0, style), leaf("b", 10)])])
}

test "an empty block between two others lies below their one spacing, and its margins merge" {
  layout = around_empty(margins(0, 1))
  expect tops(layout, ["e", "b"]) == [18, 18]
  expect try reasons(layout, "a", "b")
    == ["8 = list's spacing (8), absorbing e's bottom margin (1)"]
  expect tops(around_empty(margins(0, 20)), ["e", "b"]) == [18, 30]
  expect tops(around_empty(margins(-3, 20)), ["e", "b"]) == [15, 27]
}

test "in a tie, a spacing comes before an empty block's margin" {
  expect try reasons(around_empty(margins(8, 0)), "a", "b")
    == ["8 = list's spacing (8), absorbing e's top margin (8)"]
}

test "a block that hides its content is spaced, and so is a row with such a column" {
  flat = Style { max_height: :fixed(0) }
  hidden = each(leaf("h", 10, flat), row("h", [column("H", [leaf("", 10)], flat)]))
  layout = page_of([list([hidden, leaf("a", 10)])])
  expect frame(layout, "h").height == 0 and frame(layout, "a").y == 8
}

test "an empty block leaves no spacing over at the bottom of a column" {
  items = [leaf("a", 10), leaf("e", 0, margins(0, 2))]
  columns = [column("A", items, Style { spacing: 8 }, :bottom), column("B", [leaf("b", 40)])]
  expect tops(page_of([row("row", columns)]), ["a", "e"]) == [28, 38]
}

test "a spacing is only ever between two blocks that aren't empty, and is there once" (seed: u64) {
  for_documents(seed, (root, page) => {
    layout = lay_out(root, page, measure)
    (entries, is_empty) = (root.in_order(), emptiness(root, layout))

    var is_spaced_below = List.filled(entries.size, false), last = Map<BlockId, BlockId>()
    for id, entry in entries {
      group = entry.parent else continue
      if is_empty[id] or entry.seat is not none or entries[group].block.style.spacing == 0 {
        continue
      }

      if last.get(group) is some(upper) { is_spaced_below[upper] = true }
      last[group] = id
    }

    var expected = List<Gap>()
    for id, block in layout.blocks {
      if not is_spaced_below[id] { continue }
      gap = layout.gap_below(id)
      at = gap.margins.find_where(margin => margin.side is :spacing) else panic("it has no spacing")
      expect gap.margins[at].block == block.parent
      expect gap.margins[..at].all(margin => is_within(layout, margin.block, id))
      expect gap.margins[at + 1..].all(
        margin => margin.side is not :spacing and not is_within(layout, margin.block, id)
      )

      expected.push(gap)
    }

    // Every other gap is above or below some block too.
    for id in 0..entries.size {
      for gap in [layout.gap_above(id), layout.gap_below(id)] {
        expect expected.has(gap) or gap.margins.all(margin => margin.side is not :spacing)
      }
    }
  })
}
