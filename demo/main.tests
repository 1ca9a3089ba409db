import system { FakeLog, FakeStdout }

test "the demo draws the mail and blames the empty block" {
  var stdout = FakeStdout.new()
  code = with Console = edit stdout, Log = FakeLog.new() { main() }
  expect code == 0

  lines = stdout.out.utf8_lossy()
  expect lines.contains("\n 6          | Why is there so much space   |\n")
  expect lines.contains("3 = leftover's bottom margin (4) + signature's top margin (-1), absorbing")
  expect lines.contains("  | Bo & Co |  12 Harbor Road, Portsmouth\n")
  expect lines.contains("  1 = right's unfilled height\n  1 = address's top margin (1)\n")
}

// What the demo prints for a document, without the numbers of its lines or their indents.
fn drawn(root: Block<Text>) -> List<Text> {
  var stdout = FakeStdout.new()
  layout = lay_out(root, Space { width: page_width }, (text, width) => wrap(text, width).size)
  with Console = edit stdout { draw(root, layout) }
  stdout.out.utf8_lossy().lines().map(line => Text(line.trim_start().cut(' ').1?.trim() else ""))
}

test "a footer with a negative bottom margin is drawn whole" {
  raised = Block { ..footer(), style: Style { margin: Margins.vertical(0, -1) } }
  expect drawn(raised).size == 5 and drawn(raised).last() == "+---------+"
}

test "no letter is lost, wherever a paragraph lies and however narrow it is" (
  top: i8,
  bottom: i8,
  left: i8,
  width: u8,
  height: u8,
) {
  style = Style {
    margin: Margins { top: :fixed(top), bottom: :fixed(bottom), left: :fixed(left) },
    width: :fixed(1 + Int(width) % 60),
    height: :fixed(height % 4),
  }

  lines = drawn(Block.leaf("text", style, "Greetings from Llanfairpwllgwyngyll"))
  expect lines.join("").replace(" ", "") == "GreetingsfromLlanfairpwllgwyngyll"
}

test "a block with no width has no room for its border or its text" {
  expect drawn(Block.leaf("text", Style { border: Sides { top: 1 }, width: :fixed(0) }, "Bo"))
    == [""]
}
