// Finds how much room it takes to draw a document.

must only panic explicitly

import ./exact/scene { Scene }
import ./page { Placed, Rect }
import ./units { Length, Offset, Reach }

// The edges of a rectangle, measured as a Rect's are. Its right and bottom can be beyond
// `max_length`, since each is a position with a size added to it.
pub data Canvas { left: Offset, top: Offset, right: Reach, bottom: Reach }

pub fn Canvas.width(self) -> Int { @right - @left }
pub fn Canvas.height(self) -> Int { @bottom - @top }

// The smallest canvas that holds the page, each frame that has a height, and each leaf's content.
// `measured` has the height of that content for every block, which is 0 unless it's a leaf.
internal fn Canvas.around(
  width: Length,
  height: Length,
  blocks: [Placed],
  measured: [Length],
) -> Canvas {
  spec scene = Scene { width, height, blocks, measured: measured.map(each => Int(each)) }

  proved require measured.size == blocks.size
  claim scene.just_fits(result, blocks.size)

  var canvas = Canvas { left: 0, top: 0, right: width, bottom: height }
  for id, block in blocks {
    // The canvas is the smallest that holds the page and the blocks so far.
    invariant scene.just_fits(canvas, id)

    canvas.include(block.frame)
    canvas.include(Rect { ..block.content, height: measured[id] })
  }

  canvas
}

fn Canvas.include(edit self, rect: Rect) {
  if rect.height == 0 { return }
  @left = min(@left, rect.x)
  @top = min(@top, rect.y)
  @right = max(@right, rect.right())
  @bottom = max(@bottom, rect.bottom())
}
