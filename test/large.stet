// Lays out documents of a million blocks, in the shapes that could be slow or exhaust the stack.

import blockflow { Block, Layout, Margins, Padding, Space, Style, lay_out }

const count = 1_000_000
const spaced = Style { margin: Margins.vertical(3, 5) }

data Mismatch { shape: Text, height: Int }

fn check(shape: Str, root: Block<Int>, height: Int) -> Layout {
  start = Clock.monotonic()
  layout = lay_out(root, Space { width: 600 }, (lines, _) => lines)
  Console.print("{shape}: {(Clock.monotonic() - start).ms()} ms")
  if layout.height != height { fail Mismatch { shape, height: layout.height } }
  layout
}

fn siblings(height: Int) -> Block<Int> {
  Block.group("body", Style {}, List.filled(count, Block.leaf("line", spaced, height)))
}

fn nested(style: Style) -> Block<Int> {
  var root = Block.leaf("text", Style {}, 10)
  for _ in 0..count { root = Block.group("quote", style, [root]) }
  root
}

fn main() {
  _ = check("paragraphs", siblings(10), 3 + 15 * count)
  _ = check("nested margins", nested(spaced), 18)
  _ = check("nested padding", nested(Style { ..spaced, padding: Padding.all(1) }), 10 + 10 * count)

  // All of these margins are in one gap.
  layout = check("empty blocks", siblings(0), 5)
  explanation = layout.explain_gap(layout.gap_above(0))
  if explanation.count("margin") != 2 * count { panic("the gap should name every margin") }

  // Each line divides that gap, and all are at the top of the body.
  bands = layout.between(1, count) else panic("the first line is before the last")
  if bands.sum(band => band.size()) != 0 { panic("empty lines should be in the same place") }
}
