// Compares the package with a plain version, which calls none of its code. That's written from the
// rules in README.md and NOTES.md, and in CSS 2.1 (sections 8.3.1 and 10). It works from the inside
// out, where the package works from top to bottom.

import blockflow {
  Align, Block, Column, Extent, Margin, MarginSize, PaddingSize, SignedPercent, Style, lay_out,
}
import ./documents { for_documents, measure }
import ./helpers { merged }

data Frame { x: Int, y: Int, width: Int, height: Int }

// A block that has been laid out by itself.
data Piece {
  // Its own frame and then its descendants', measured down from its top edge.
  frames: List<Frame>,
  is_empty: Bool,

  // The margins that stick out of it, and the sets of them that have merged inside it.
  above: List<Margin>,
  below: List<Margin>,
  gaps: List<List<Margin>>,

  // The sets that have merged in columns which the page's explanation doesn't follow.
  aside: List<List<Margin>>,
}

// What a column's row decides for it. It has no `fill` until the row's height is known.
data Given { width: Int, align: Align, fill: Int? = none }

fn share(percent: SignedPercent, whole: Int) -> Int { whole * percent.units / 1_000_000 }

fn margin_size(size: MarginSize, whole: Int) -> Int? {
  match size {
    :auto => none
    :fixed(n) => n
    :percent(p) => share(p, whole)
  }
}

fn padding_size(size: PaddingSize, whole: Int) -> Int {
  match size {
    :fixed(n) => n
    :percent(p) => share(p, whole)
  }
}

// The size that an extent gives the content, where `edges` is the padding and border around it.
fn inner(extent: Extent, style: Style, whole: Int?, edges: Int) -> Int? {
  size: Int = match extent {
    :auto => return none
    :fixed(n) => n
    :percent(p) => share(p, try whole)
  }

  if style.box_sizing is :border_box { max(size - edges, 0) } else { size }
}

fn limited(size: Int, minimum: Int?, maximum: Int?) -> Int {
  var used = size
  if maximum is some(most) and used > most { used = most }
  if minimum is some(least) and used < least { used = least }
  max(used, 0)
}

// Returns the left margin and the content's width.
fn horizontal(style: Style, whole: Int, edges: Int) -> (Int, Int) {
  left = margin_size(style.margin.left, whole)
  right = margin_size(style.margin.right, whole)
  room = whole - (left else 0) - (right else 0) - edges
  width = limited(
    inner(style.width, style, whole, edges) else room,
    inner(style.min_width, style, whole, edges),
    inner(style.max_width, style, whole, edges),
  )

  if left is some(given) { return (given, width) }
  if width > room { return (0, width) }
  (if right is none { (room - width) / 2 } else { room - width }, width)
}

fn edges_across(style: Style, whole: Int) -> Int {
  style.border.left
    + padding_size(style.padding.left, whole)
    + padding_size(style.padding.right, whole)
    + style.border.right
}

fn side_margins(style: Style, whole: Int) -> Int {
  (margin_size(style.margin.left, whole) else 0) + (margin_size(style.margin.right, whole) else 0)
}

// The content widths of a row's columns, if the automatic ones are offered this share.
fn widths_at(styles: [Style], whole: Int, offer: Int) -> List<Int> {
  styles.map(style => {
    edges = edges_across(style, whole)
    limited(
      inner(style.width, style, whole, edges) else offer,
      inner(style.min_width, style, whole, edges),
      inner(style.max_width, style, whole, edges),
    )
  })
}

// Tries each share in turn. One that's larger than all the room can't widen a column and still fit.
fn column_widths(styles: [Style], whole: Int) -> List<Int> {
  room = whole - styles.sum(style => edges_across(style, whole) + side_margins(style, whole))
  var offer = 0
  while offer < room and widths_at(styles, whole, offer + 1).sum() <= room { offer += 1 }

  var widths = widths_at(styles, whole, offer)
  for at, wider in widths_at(styles, whole, offer + 1) {
    if widths.sum() < room { widths[at] = wider }
  }

  widths
}

fn outer_height(column: Piece) -> Int {
  merged(column.above) + column.frames[0].height + merged(column.below)
}

// Lays out a row's columns, in a row that's `fill` high, or else without letting them grow.
fn lay_columns(
  columns: [Column<Int>],
  row: Int,
  row_x: Int,
  whole: Int,
  whole_height: Int?,
  fill: Int?,
) -> List<Piece> {
  var pieces = List<Piece>(), id = row + 1, x = row_x
  for at, width in column_widths(columns.map(column => column.block.style), whole) {
    Column { block, align } = columns[at]
    piece = lay(block, id, x, whole, whole_height, Given { width, align, fill })
    x += side_margins(block.style, whole) + piece.frames[0].width
    id += piece.frames.size
    pieces.push(piece)
  }

  pieces
}

// Lays out a group's blocks. Its spacing follows each that isn't empty, but for the last of those.
fn lay_stack(
  children: [Block<Int>],
  group: Int,
  style: Style,
  x: Int,
  whole: Int,
  whole_height: Int?,
) -> List<Piece> {
  var pieces = List<Piece>()
  for child in children {
    pieces.push(
      lay(child, group + 1 + pieces.sum(piece => piece.frames.size), x, whole, whole_height)
    )
  }

  for at in 0..(pieces.find_last_where(piece => not piece.is_empty) else 0) {
    if not pieces[at].is_empty {
      pieces[at].below.push(Margin { block: group, side: :spacing, size: style.spacing })
    }
  }

  pieces
}

fn moved(frames: [Frame], distance: Int) -> List<Frame> {
  frames.map(frame => Frame { ..frame, y: frame.y + distance })
}

fn lay(
  block: Block<Int>,
  id: Int,
  parent_x: Int,
  whole: Int,
  whole_height: Int?,
  as_column: Given? = none,
) -> Piece {
  style = block.style
  left = style.border.left + padding_size(style.padding.left, whole)
  right = style.border.right + padding_size(style.padding.right, whole)
  top = style.border.top + padding_size(style.padding.top, whole)
  bottom = style.border.bottom + padding_size(style.padding.bottom, whole)
  (margin_left, width) = if as_column is some(column) {
    (margin_size(style.margin.left, whole) else 0, column.width)
  } else {
    horizontal(style, whole, left + right)
  }

  x = parent_x + margin_left

  minimum = inner(style.min_height, style, whole_height, top + bottom)
  maximum = inner(style.max_height, style, whole_height, top + bottom)
  given = inner(style.height, style, whole_height, top + bottom)
    .map(size => limited(size, minimum, maximum))

  var above: List<Margin> = [
    Margin { block: id, side: :top, size: margin_size(style.margin.top, whole) else 0 },
  ]
  var below: List<Margin> = [
    Margin { block: id, side: :bottom, size: margin_size(style.margin.bottom, whole) else 0 },
  ]
  var frames = List<Frame>(), pending = List<Margin>()
  var gaps = List<List<Margin>>(), aside = List<List<Margin>>()
  var y = top, is_at_top = top == 0 and as_column is none, is_empty_so_far = true
  match block.content {
    :leaf(area) => {
      y += measure(area, width)
      if y > 0 { (is_at_top, is_empty_so_far) = (false, false) }
    }
    :columns(columns) => {
      heights =
        lay_columns(columns, id, x + left, width, given, none).map(piece => outer_height(piece))
      tallest = heights.max() else 0
      fill = given else limited(tallest, minimum, maximum)
      pieces = lay_columns(columns, id, x + left, width, given, fill)
      is_empty_so_far = top + fill + bottom == 0 and pieces.all(piece => piece.is_empty)
      for at, piece in pieces {
        frames += moved(piece.frames, top + merged(piece.above))
        own = [piece.above, piece.below] + piece.gaps
        if at == heights.find(tallest) and not is_empty_so_far { gaps += own } else { aside += own }
        aside += piece.aside
      }

      y += fill
    }
    :children(children) => for piece in lay_stack(children, id, style, x + left, width, given) {
      if is_at_top { above += piece.above } else { pending += piece.above }
      child_y = y + merged(pending)
      frames += moved(piece.frames, child_y)
      gaps += piece.gaps
      aside += piece.aside
      if not piece.is_empty {
        gaps.push(pending)
        pending = []
        y = child_y + piece.frames[0].height
        (is_at_top, is_empty_so_far) = (false, false)
      }

      if is_at_top { above += piece.below } else { pending += piece.below }
    }
  }

  keeps_margins = bottom > 0 or as_column is not none
  automatic = y - top + if keeps_margins { merged(pending) } else { 0 }
  var height = given else limited(automatic, minimum, maximum)
  if as_column is some(column) and column.fill is some(fill) {
    wanted = fill - merged(above) - top - bottom - merged(below)
    if given is none and wanted > height { height = limited(wanted, minimum, maximum) }

    spare = max(height - automatic, 0)
    frames = moved(frames, match column.align {
      :top => 0
      :middle => spare / 2
      :bottom => spare
    })
  }

  if not keeps_margins and given is none and height == automatic {
    below = pending + below
  } else {
    gaps.push(pending)
  }

  own = Frame { x, y: 0, width: left + width + right, height: top + height + bottom }
  Piece {
    frames: [own] + frames,
    is_empty: is_empty_so_far and own.height == 0,
    above,
    below,
    gaps,
    aside,
  }
}

fn without_zeros(gaps: [List<Margin>]) -> List<List<Margin>> {
  gaps.map(gap => gap.filter(margin => margin.size != 0)).filter(gap => not gap.is_empty())
}

test "rectangles, gaps and the page's height agree with the plain version" (seed: u64) {
  for_documents(seed, (root, page) => {
    layout = lay_out(root, page, measure)
    piece = lay(root, 0, 0, page.width, page.height)

    top = merged(piece.above)
    expect layout.blocks.map(block => Frame {
      x: block.frame.x,
      y: block.frame.y - top,
      width: block.frame.width,
      height: block.frame.height,
    }) == piece.frames

    outer: List<List<Margin>> = if piece.is_empty {
      [piece.above + piece.below]
    } else {
      [piece.above, piece.below]
    }

    expect layout.height == max(outer.sum(gap => merged(gap)) + piece.frames[0].height, 0)

    expected = without_zeros(outer + piece.gaps)
    actual = layout.bands()
      .filter_map(band => if band.cause is :margins(gap) { copy gap.margins } else { none })
    expect actual.size == expected.size and expected.all(gap => actual.has(gap))

    for gap in without_zeros(piece.aside) {
      // A gap that has only spacings can't be looked up by its margins.
      Margin { block, side, .. } = gap.first_where(margin => margin.side is not :spacing) else {
        above = List.filled_by(layout.blocks.size, id => copy layout.gap_above(id).margins)
        expect above.has(gap)
        continue
      }

      found = if side is :top { layout.gap_above(block) } else { layout.gap_below(block) }
      expect found.margins == gap
    }
  })
}
