// Lays out documents of up to a million blocks, in the shapes that could be slow or exhaust the
// stack.

import blockflow {
  Block, Column, Layout, Length, Margins, Padding, Space, Style, lay_out, max_length,
}

const count = 1_000_000
const with_margins = Style { margin: Margins.vertical(3, 5) }

data Mismatch { shape: Text, height: Int }

fn check(shape: Str, root: Block<Int>, height: Int, width: Length = 600) -> Layout {
  start = Clock.monotonic()
  layout = lay_out(root, Space { width }, (lines, _) => lines)
  Console.print("{shape}: {(Clock.monotonic() - start).ms()} ms")
  if layout.height != height { fail Mismatch { shape, height: layout.height } }
  layout
}

fn siblings(height: Int) -> Block<Int> {
  Block.group("body", Style {}, List.filled(count, Block.leaf("line", with_margins, height)))
}

fn nested(style: Style) -> Block<Int> {
  var root = Block.leaf("text", Style {}, 10)
  for _ in 0..count { root = Block.group("quote", style, [root]) }
  root
}

// Each row has one column, which is 2 higher than its content and sets that in the middle.
fn check_nested_rows(depth: Size) {
  var rows = Block.leaf("text", Style {}, 10)
  for level in 1..=depth {
    style = Style { min_height: :fixed(10 + 2 * level) }
    rows = Block.row("row", Style {}, [Column.new("column", style, [rows], :middle)])
  }

  // Stet's own `==` recurses, so it's only tried at a depth that every kind of build has room for.
  if depth <= 100_000 and rows != copy rows { panic("a copy should equal its original") }

  marker = Block.leaf("marker", Style {}, 0)
  layout = check(
    "{depth} nested rows",
    Block.group("body", Style {}, [marker, rows, marker]),
    10 + 2 * depth,
  )
  text = layout.find("text") else panic("the leaf is in the layout")
  if layout.blocks[text].frame.y != depth { panic("each column should move the leaf down by 1") }

  ways = [layout.between(1, text), layout.between(text, text + 1)]
  if ways.any(bands => bands?.size != depth) or layout.bands().size != 2 * depth + 1 {
    panic("each column should have a band above the leaf, and one below it")
  }
}

fn check_wide_row(width: Size) {
  columns =
    List.filled_by(width, at => Column<Int>.new("column", Style { max_width: :fixed(at + 1) }, []))
  layout = check("{width} columns", Block.row("row", Style {}, columns), 0, 1_000_000_000_000)
  for id in 1..=width {
    if layout.blocks[id].frame.width != id { panic("each column should get its maximum") }
    if layout.between(id - 1, id) is not none { panic("there's no distance between columns") }
  }
}

fn check_spacing() {
  list = Style { spacing: 8 }
  (line, rule) = (Block<Int>.leaf("line", Style {}, 10), Block<Int>.leaf("rule", with_margins, 0))
  _ = check("spaced list", Block.group("list", list, List.filled(count, line)), 17_999_992)

  // All the empty blocks lie below one spacing, which only the last line shows to be needed.
  for empty in [Block<Int>.leaf("blank", Style {}, 0), rule] {
    var blocks = List.filled(count + 2, empty)
    (blocks[0], blocks[count + 1]) = (copy line, copy line)
    layout = check("spaced {empty.name}s", Block.group("list", list, blocks), 28)
    if layout.blocks[2].frame.y != 18 { panic("an empty block should lie below the spacing") }
    if layout.explain_gap(layout.gap_above(2)).count("spacing") != 1 {
      panic("the gap should name one spacing")
    }
  }

  _ = check("spaced empty blocks", Block.group("list", list, List.filled(count, rule)), 5)

  var nest = line
  for _ in 0..count / 2 { nest = Block.group("list", list, [line, nest]) }
  _ = check("nested lists", nest, 10 + 9 * count)
}

// Every blank block would be beyond the limit, and half a million margins are above each in its
// gap.
fn check_blanks_at_the_limit() {
  var upper = Block.leaf("line", Style {}, 10)
  far = Style { margin: Margins.vertical(0, max_length) }
  for _ in 0..count / 2 { upper = Block.group("quote", far, [upper]) }
  blanks = List.filled(count / 2, Block<Int>.leaf("blank", Style {}, 0))
  lower = Block.leaf("line", Style { margin: Margins.vertical(-max_length, 0) }, 10)
  root = Block.group("body", Style {}, [upper] + blanks + [lower])
  if check("blanks at the limit", root, 20).blocks.any(block => block.frame.y > 10) {
    panic("each blank block should lie above the margins")
  }
}

fn main() {
  check_nested_rows(100_000)
  check_wide_row(100_000)
  check_nested_rows(count / 2)
  check_wide_row(count)

  _ = check("paragraphs", siblings(10), 3 + 15 * count)
  check_spacing()
  check_blanks_at_the_limit()
  _ = check("nested margins", nested(with_margins), 18)
  _ = check(
    "nested padding",
    nested(Style { ..with_margins, padding: Padding.all(1) }),
    10 + 10 * count,
  )

  // All of these margins are in one gap.
  layout = check("empty blocks", siblings(0), 5)
  explanation = layout.explain_gap(layout.gap_above(0))
  if explanation.count("margin") != 2 * count { panic("the gap should name every margin") }

  // Each line divides that gap, and all are at the top of the body.
  bands = layout.between(1, count) else panic("the first line is before the last")
  if bands.sum(band => band.size()) != 0 { panic("empty lines should be in the same place") }
}
