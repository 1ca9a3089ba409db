// Lays out a short mail in a terminal's cells, draws it, and says where its gaps came from.

import blockflow {
  Block, Canvas, Column, Layout, Margins, Padding, Rect, Sides, Space, Style, lay_out,
}

const page_width = 48

fn paragraph(name: Text, text: Text) -> Block<Text> {
  Block.leaf(name, Style { margin: Margins.vertical(1, 1) }, text)
}

// A logo, with an address beside it that's set in the middle.
fn footer() -> Block<Text> {
  logo = Style {
    margin: Margins { right: :fixed(2) },
    border: Sides.all(1),
    padding: Padding.all(1),
    width: :fixed(7),
  }

  Block.row("footer", Style { margin: Margins.vertical(1, 0) }, [
    Column.new("left", logo, [Block.leaf("logo", Style {}, "Bo & Co")]),
    Column.new("right", Style {}, [paragraph("address", "12 Harbor Road, Portsmouth")], :middle),
  ])
}

fn mail() -> Block<Text> {
  quote = Style {
    margin: Margins { top: :fixed(2), right: :auto, bottom: :fixed(2), left: :auto },
    border: Sides.all(1),
    padding: Padding { left: :fixed(1), right: :fixed(1) },
    max_width: :percent(60),
  }

  Block.group("body", Style {}, [
    paragraph("greeting", "Dear Ann,"),
    Block.group("quote", quote, [
      paragraph("question", "Why is there so much space above my signature?"),
    ]),
    paragraph(
      "answer",
      "Your mail program left an empty block there, and its margin is the largest.",
    ),
    Block.group("leftover", Style { margin: Margins.vertical(0, 4) }, []),
    Block.leaf("signature", Style { margin: Margins.vertical(-1, 0) }, "Bo"),
    footer(),
  ])
}

// Breaks ASCII text at spaces, and inside a word that's wider than a line.
fn wrap(text: Str, width: Int) -> List<Text> {
  var lines = List<Text>()
  if width == 0 { return lines }
  for word in text.words() {
    if edit lines.last() is some(line) and line.size + 1 + word.size <= width {
      line.add(" {word}")
    } else {
      for part in word.bytes.chunks(width) { lines.push(part.utf8_lossy()) }
    }
  }

  lines
}

// A cell for each point of a canvas, which may start above the page or to the left of it.
type Screen { canvas: Canvas, rows: List<List<u8>> }

fn Screen.new(canvas: Canvas) -> Screen {
  Screen { canvas, rows: List.filled(canvas.height(), List.filled(canvas.width(), u8(' '))) }
}

fn Screen.write(edit self, x: Int, y: Int, text: Str) {
  for at, byte in text.bytes { @rows[y - @canvas.top][x - @canvas.left + at] = byte }
}

fn Screen.draw_border(edit self, frame: Rect) {
  if frame.width == 0 { return }
  for y in frame.y..frame.bottom() {
    is_end = y == frame.y or y == frame.bottom() - 1
    if is_end { @write(frame.x, y, "-".repeat(frame.width)) }
    for x in [frame.x, frame.right() - 1] {
      @write(x, y, if is_end { "+" } else { "|" })
    }
  }
}

fn draw(root: Block<Text>, layout: Layout) {
  var screen = Screen.new(layout.canvas)

  // The layout lists its blocks in the same order as `in_order` does.
  for id, entry in root.in_order() {
    placed = layout.blocks[id]
    if placed.border.top > 0 { screen.draw_border(placed.frame) }
    if entry.block.content is :leaf(text) {
      for at, line in wrap(text, placed.content.width) {
        screen.write(placed.content.x, placed.content.y + at, line)
      }
    }
  }

  for at, row in screen.rows {
    Console.print("{"{layout.canvas.top + at}".pad_start(2)}  {row.utf8_lossy()}".trim_end())
  }
}

fn main() {
  root = mail()
  layout = lay_out(root, Space { width: page_width }, (text, width) => wrap(text, width).size)
  draw(root, layout)

  Console.print("")
  for band in layout.bands() {
    if band.cause is :margins(_) { Console.print("At line {band.top}: {layout.explain(band)}") }
  }

  signature = layout.find("signature") else panic("the mail has a signature")
  address = layout.find("address") else panic("the mail has an address")
  Console.print("\nFrom the signature to the address:")
  for band in layout.between(signature, address) else panic("the address is below the signature") {
    Console.print("  {layout.explain(band)}")
  }
}
