import blockflow { Layout, Margin, Offset, Padding, Sides, Style }
import ./helpers {
  frame, group, id_of, leaf, margins, page_in_words, page_of, reasons, tops_and_heights,
}

fn article() -> Layout {
  card = Style {
    ..margins(6, 0),
    border: Sides.all(1),
    padding: Padding.all(4),
    min_height: :fixed(50),
  }

  page_of([
    group("header", [leaf("title", 20, margins(0, 30))], margins(0, 10)),
    group("anchor", [], margins(-12, 0)),
    group("card", [leaf("text", 15, margins(5, 0))], card),
    leaf("", 10),
  ])
}

test "a gap names every margin in it, and the two that are responsible" {
  layout = article()
  gap = layout.gap_above(id_of(layout, "card"))
  expect gap.size() == 18
  expect gap.largest_positive == Margin { block: id_of(layout, "title"), side: :bottom, size: 30 }
  expect gap.most_negative == Margin { block: id_of(layout, "anchor"), side: :top, size: -12 }
  expect gap.margins.map(margin => margin.size) == [30, 10, -12, 6]
  expect layout.gap_below(id_of(layout, "title")) == gap
  expect layout.gap_below(id_of(layout, "anchor")) == gap
}

test "the whole page is put into words" {
  layout = article()
  expect page_in_words(layout) == [
    "20 = title's content",
    "18 = title's bottom margin (30) + anchor's top margin (-12), absorbing header's bottom margin (10), card's top margin (6)",
    "1 = card's top border",
    "4 = card's top padding",
    "5 = text's top margin (5)",
    "15 = text's content",
    "30 = card's unfilled height",
    "4 = card's bottom padding",
    "1 = card's bottom border",
    "10 = block 6's content",
  ]

  expect layout.explain_gap(layout.gap_above(0)) == "0 = no margins"
}

test "content that overflows is a move back up the page" {
  layout = page_of([leaf("clipped", 50, Style { max_height: :fixed(20) })])
  expect page_in_words(layout) == ["50 = clipped's content", "-30 = clipped's overflow"]
}

test "the distance between two blocks at different depths is accounted for" {
  layout = article()
  bands = try layout.between(id_of(layout, "title"), id_of(layout, "text"))
  expect bands.map(band => band.size()) == [18, 1, 4, 5]
  expect frame(layout, "text").y - frame(layout, "title").bottom() == 28
}

test "margins that cancel are still named" {
  layout = page_of([leaf("a", 20, margins(0, 15)), leaf("b", 20, margins(-15, 0))])
  expect try reasons(layout, "a", "b") == ["0 = a's bottom margin (15) + b's top margin (-15)"]
}

test "there's no distance to a block that's earlier, the same or inside" {
  layout = article()
  card = id_of(layout, "card")
  expect layout.between(card, id_of(layout, each("title", "body", "card", "text"))) is none
}

test "an empty block divides the gap that it lies in" {
  layout =
    page_of([leaf("a", 20, margins(0, 10)), group("empty", []), leaf("b", 20, margins(30, 0))])
  expect tops_and_heights(layout) == [(0, 70), (0, 20), (30, 0), (50, 20)]
  expect try reasons(layout, "a", "empty") == ["10 = a's bottom margin (10)"]
  expect try reasons(layout, "empty", "b")
    == ["20 = b's top margin (30), absorbing a's bottom margin (10), less the 10 already passed"]
  expect try reasons(layout, "a", "b")
    == ["30 = b's top margin (30), absorbing a's bottom margin (10)"]
}

test "the distance between two empty blocks comes from the margins between them" {
  layout = page_of([
    leaf("a", 20, margins(0, 10)),
    group("first", []),
    group("second", []),
    group("third", [], margins(-25, 99)),
  ])
  expect (try reasons(layout, "first", "second")).is_empty()
  expect try reasons(layout, "second", "third")
    == ["-25 = a's bottom margin (10) + third's top margin (-25), less the 10 already passed"]
}

test "an empty first child is below all of the gap that its parent is below" {
  card = group("card", [group("empty", [], margins(5, 20)), leaf("b", 10, margins(30, 0))])
  layout = page_of([leaf("a", 10), card])
  expect try reasons(layout, "a", "empty") == try reasons(layout, "a", "b")
  expect (try reasons(layout, "empty", "b")).is_empty()
}

// What's named for the distance below a box's only paragraph, which is 40 high.
fn reasons_below_text(margin: Offset, box: Style) -> List<Text>? {
  text = leaf("text", 40, margins(0, margin))
  reasons(page_of([group("box", [text], box), leaf("next", 10)]), "text", "next")
}

test "a block whose content fits isn't said to overflow" {
  box = each(Style { min_height: :fixed(50) }, Style { height: :fixed(50) })
  expect try reasons_below_text(30, box)
    == ["30 = text's bottom margin (30)", "-20 = margins cut off by box's height"]
}

test "a block whose content overflows isn't said to have unfilled height" {
  expect try reasons_below_text(-30, Style { height: :fixed(30) })
    == ["-30 = text's bottom margin (-30)", "20 = margins cut off by box's height"]
}

test "a margin doesn't add to an overflow" {
  expect try reasons_below_text(30, Style { max_height: :fixed(39) }) == [
    "30 = text's bottom margin (30)",
    "-30 = margins cut off by box's height",
    "-1 = box's overflow",
  ]
}

test "a name finds the first block that has it" {
  layout = page_of([group("list", [leaf("item", 1), leaf("item", 2)]), leaf("item", 3)])
  expect layout.find("item") == 2
  expect layout.find("items") is none
}
