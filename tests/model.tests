// Compares the package with a plain version, which calls none of its code. That's written from the
// rules of CSS 2.1 (sections 8.3.1 and 10) and NOTES.md. It works from the inside out, where the
// package works from top to bottom.

import blockflow { Block, Extent, Margin, MarginSize, PaddingSize, SignedPercent, Style, lay_out }
import ./documents { for_documents, measure }
import ./helpers { merged }

data Frame { x: Int, y: Int, width: Int, height: Int }

// A block that has been laid out by itself.
data Piece {
  // Its own frame and then its descendants', measured down from its top edge.
  frames: List<Frame>,
  is_empty: Bool,

  // The margins that stick out of it, and the sets of them that have merged inside it.
  above: List<Margin>,
  below: List<Margin>,
  gaps: List<List<Margin>>,
}

fn share(percent: SignedPercent, whole: Int) -> Int { whole * percent.units / 1_000_000 }

fn margin_size(size: MarginSize, whole: Int) -> Int? {
  match size {
    :auto => none
    :fixed(n) => n
    :percent(p) => share(p, whole)
  }
}

fn padding_size(size: PaddingSize, whole: Int) -> Int {
  match size {
    :fixed(n) => n
    :percent(p) => share(p, whole)
  }
}

// The size that an extent gives the content, where `edges` is the padding and border around it.
fn inner(extent: Extent, style: Style, whole: Int?, edges: Int) -> Int? {
  size: Int = match extent {
    :auto => return none
    :fixed(n) => n
    :percent(p) => share(p, try whole)
  }

  if style.box_sizing is :border_box { max(size - edges, 0) } else { size }
}

fn limited(size: Int, minimum: Int?, maximum: Int?) -> Int {
  var used = size
  if maximum is some(most) and used > most { used = most }
  if minimum is some(least) and used < least { used = least }
  max(used, 0)
}

// Returns the left margin and the content's width.
fn horizontal(style: Style, whole: Int, edges: Int) -> (Int, Int) {
  left = margin_size(style.margin.left, whole)
  right = margin_size(style.margin.right, whole)
  room = whole - (left else 0) - (right else 0) - edges
  width = limited(
    inner(style.width, style, whole, edges) else room,
    inner(style.min_width, style, whole, edges),
    inner(style.max_width, style, whole, edges),
  )

  if left is some(given) { return (given, width) }
  if width > room { return (0, width) }
  (if right is none { (room - width) / 2 } else { room - width }, width)
}

fn lay(block: Block<Int>, id: Int, parent_x: Int, whole: Int, whole_height: Int?) -> Piece {
  style = block.style
  left = style.border.left + padding_size(style.padding.left, whole)
  right = style.border.right + padding_size(style.padding.right, whole)
  top = style.border.top + padding_size(style.padding.top, whole)
  bottom = style.border.bottom + padding_size(style.padding.bottom, whole)
  (margin_left, width) = horizontal(style, whole, left + right)
  x = parent_x + margin_left

  minimum = inner(style.min_height, style, whole_height, top + bottom)
  maximum = inner(style.max_height, style, whole_height, top + bottom)
  given = inner(style.height, style, whole_height, top + bottom)
    .map(size => limited(size, minimum, maximum))

  var above: List<Margin> = [
    Margin { block: id, side: :top, size: margin_size(style.margin.top, whole) else 0 },
  ]
  var frames = List<Frame>(), gaps = List<List<Margin>>(), pending = List<Margin>()
  var y = top, is_at_top = top == 0
  match block.content {
    :leaf(area) => {
      y += measure(area, width)
      if y > 0 { is_at_top = false }
    }
    :columns(_) => panic("the random documents have no rows")
    :children(children) => for child in children {
      piece = lay(child, id + 1 + frames.size, x + left, width, given)
      if is_at_top { above += piece.above } else { pending += piece.above }
      child_y = y + merged(pending)
      frames += piece.frames.map(frame => Frame { ..frame, y: frame.y + child_y })
      gaps += piece.gaps
      if not piece.is_empty {
        gaps.push(pending)
        pending = []
        y = child_y + piece.frames[0].height
        is_at_top = false
      }

      if is_at_top { above += piece.below } else { pending += piece.below }
    }
  }

  automatic = y - top + if bottom > 0 { merged(pending) } else { 0 }
  height = given else limited(automatic, minimum, maximum)
  var below: List<Margin> = [
    Margin { block: id, side: :bottom, size: margin_size(style.margin.bottom, whole) else 0 },
  ]
  if bottom == 0 and given is none and height == automatic {
    below = pending + below
  } else {
    gaps.push(pending)
  }

  own = Frame { x, y: 0, width: left + width + right, height: top + height + bottom }
  Piece { frames: [own] + frames, is_empty: is_at_top and own.height == 0, above, below, gaps }
}

test "rectangles, gaps and the page's height agree with the plain version" (seed: u64) {
  for_documents(seed, (root, page) => {
    layout = lay_out(root, page, measure)
    piece = lay(root, 0, 0, page.width, page.height)

    top = merged(piece.above)
    expect layout.blocks.map(block => Frame {
      x: block.frame.x,
      y: block.frame.y - top,
      width: block.frame.width,
      height: block.frame.height,
    }) == piece.frames

    outer: List<List<Margin>> = if piece.is_empty {
      [piece.above + piece.below]
    } else {
      [piece.above, piece.below]
    }

    expect layout.height == max(outer.sum(gap => merged(gap)) + piece.frames[0].height, 0)

    expected = (outer + piece.gaps)
      .map(gap => gap.filter(margin => margin.size != 0))
      .filter(gap => not gap.is_empty())
    actual = layout.bands()
      .filter_map(band => if band.cause is :margins(gap) { copy gap.margins } else { none })
    expect actual.size == expected.size and expected.all(gap => actual.has(gap))
  })
}
