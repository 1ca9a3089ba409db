// Says what a canvas has to hold. This is only for claims.

import ../canvas { Canvas }
import ../page { Placed }

// A page's width and height, its blocks, and the height that was measured for each, or else 0.
pub spec data Scene { width: Int, height: Int, blocks: [Placed], measured: [Int] }

// Whether a canvas holds the page and the first `count` blocks.
pub spec fn Scene.is_inside(self, canvas: Canvas, count: Int) -> Bool {
  encloses(canvas, 0, 0, @width, @height) and every id in 0..count { @has_block_inside(canvas, id) }
}

pub spec fn Scene.has_block_inside(self, canvas: Canvas, id: Int) -> Bool {
  Placed { frame, content, .. } = @blocks.get(id) else return false
  measured = @measured.get(id) else return false
  (if frame.height > 0 {
    encloses(canvas, frame.x, frame.y, frame.width, frame.height)
  })
    and if measured > 0 {
      encloses(canvas, content.x, content.y, content.width, measured)
    }
}

// Whether it does, and lies within every other canvas that does.
pub spec fn Scene.just_fits(self, canvas: Canvas, count: Int) -> Bool {
  @is_inside(canvas, count) and every other: Canvas {
    if @is_inside(other, count) {
      encloses(
        other,
        canvas.left,
        canvas.top,
        canvas.right - canvas.left,
        canvas.bottom - canvas.top,
      )
    }
  }
}

spec fn encloses(canvas: Canvas, x: Int, y: Int, width: Int, height: Int) -> Bool {
  (canvas.left <= x and x + width <= canvas.right)
    and (canvas.top <= y and y + height <= canvas.bottom)
}
