// Checks the edges that a viewer sizes its canvas by.

import blockflow { Margins, Rect, Style, lay_out, max_length }
import ./documents { for_documents, measure }
import ./helpers { canvas_edges, frame, leaf, margins, page_of }

test "the canvas holds a leaf that a negative margin leaves out of the page's height" {
  layout = page_of([leaf("a", 40, margins(0, -8))])
  expect layout.height == 32 and canvas_edges(layout) == (0, 0, 300, 40)
}

test "the canvas holds a leaf that ends below a later one" {
  layout = page_of([leaf("a", 100), leaf("b", 10, margins(-100, 0))])
  expect layout.height == 10 and canvas_edges(layout) == (0, 0, 300, 100)
}

test "the canvas holds the page's outer margins" {
  layout = page_of([leaf("a", 10, margins(0, 20))])
  expect layout.height == 30 and canvas_edges(layout) == (0, 0, 300, 30)
}

test "the canvas holds what sticks out on any side, and content that overflows" {
  margin = Margins { top: :fixed(-8), left: :fixed(-5) }
  layout = page_of([leaf("a", 40, Style { margin, width: :fixed(400), height: :fixed(10) })])
  expect layout.height == 2 and canvas_edges(layout) == (-5, -8, 395, 32)
  expect layout.canvas.width() == 400 and layout.canvas.height() == 40
}

test "an empty block doesn't stretch the canvas" {
  layout = page_of([leaf("a", 10), leaf("e", 0, margins(50, -50)), leaf("b", 10)])
  expect frame(layout, "e").y == 60
  expect layout.height == 20 and canvas_edges(layout) == (0, 0, 300, 20)
}

test "the canvas can reach past the limit on lengths" {
  far = Style { margin: Margins { left: :fixed(max_length) }, width: :fixed(max_length) }
  expect canvas_edges(page_of([leaf("a", 10, far)], max_length)) == (0, 0, 2 * max_length, 10)
}

test "the canvas holds the page and all that has a height, and is no larger" (seed: u64) {
  for_documents(seed, (root, page) => {
    layout = lay_out(root, page, measure)
    var shown = layout.blocks.map(block => block.frame)
    for id, entry in root.in_order() {
      :leaf(area) = entry.block.content else continue
      room = layout.blocks[id].content
      shown.push(Rect { ..room, height: measure(area, room.width) })
    }

    shown.retain(rect => rect.height > 0)
    shown.push(Rect { x: 0, y: 0, width: page.width, height: layout.height })
    (left, top, right, bottom) = canvas_edges(layout)
    expect shown.map(rect => Int(rect.x)).min() == left
    expect shown.map(rect => Int(rect.y)).min() == top
    expect shown.map(rect => rect.right()).max() == right
    expect shown.map(rect => rect.bottom()).max() == bottom
  })
}
