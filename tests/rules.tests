// Checks the rules in NOTES.md on whole documents, without reference to how they're laid out.

import blockflow {
  Band, Block, BlockId, Cause, Column, Gap, Placed, Layout, LayoutError, Length, Margin, Rect, Side,
  Space, Style, lay_out,
}
import ./documents { emptiness, for_documents, for_extreme_documents, measure }
import ./helpers { insertions, map_inner, merged, rectangles }

fn is_inside(layout: Layout, block: BlockId, outer: BlockId) -> Bool {
  layout.blocks[block].parent is some(parent)
    and (parent == outer or is_inside(layout, parent, outer))
}

// Whether a reader who goes through the document meets the first edge before the second.
fn comes_before(layout: Layout, a: (BlockId, Side), b: (BlockId, Side)) -> Bool {
  if a.0 == b.0 { return a.1 is :top and b.1 is :bottom }
  if is_inside(layout, b.0, a.0) { return a.1 is :top }
  if is_inside(layout, a.0, b.0) { return b.1 is :bottom }
  a.0 < b.0
}

fn is_within(layout: Layout, block: BlockId, outer: BlockId) -> Bool {
  block == outer or is_inside(layout, block, outer)
}

// The ids of a document's columns.
fn columns_of<Leaf: Owned>(root: Block<Leaf>) -> List<BlockId> {
  var columns = List<BlockId>()
  for id, entry in root.in_order() {
    if entry.seat is not none { columns.push(id) }
  }

  columns
}

// Whether two blocks are, or are inside, different columns of one row.
fn are_side_by_side(layout: Layout, columns: [BlockId], a: BlockId, b: BlockId) -> Bool {
  columns.any(
    column => is_within(layout, a, column)
      and not is_within(layout, b, column)
      and layout.blocks[column].parent is some(row)
      and is_inside(layout, b, row)
  )
}

// Where one of a gap's margins is in the document. A spacing is above one of its group's blocks,
// and never above the first.
fn edge_of(layout: Layout, gap: Gap, margin: Margin) -> (BlockId, Side) {
  if margin.side is not :spacing {
    return (margin.block, if margin.side is :top { :top } else { :bottom })
  }

  for id in margin.block + 2..layout.blocks.size {
    if layout.blocks[id].parent == margin.block and layout.gap_above(id) == gap {
      return (id, :top)
    }
  }

  panic("a spacing lies between two of its group's blocks")
}

fn expect_no_merge_through_edges(layout: Layout) {
  for band in layout.bands() {
    :margins(gap) = band.cause else continue
    edges = gap.margins.map(margin => edge_of(layout, gap, margin))
    for id, block in layout.blocks {
      if block.border.top + block.padding.top > 0 {
        expect edges.count(edge => comes_before(layout, (id, :top), edge)) is 0
          or edges.all(edge => comes_before(layout, (id, :top), edge))
      }

      if block.border.bottom + block.padding.bottom > 0 {
        expect edges.count(edge => comes_before(layout, edge, (id, :bottom))) is 0
          or edges.all(edge => comes_before(layout, edge, (id, :bottom)))
      }
    }
  }
}

test "margins never merge through padding or a border" (seed: u64) {
  for_documents(seed, (root, page) => expect_no_merge_through_edges(lay_out(root, page, measure)))
}

fn empty_blocks() -> List<Block<Int>> {
  plain = Block<Int>.group("extra", Style {}, [])
  spacer = Column.new("extra", Style {}, [plain], :middle)
  [
    plain,
    Block.leaf("extra", Style {}, 0),
    Block.group("extra", Style { height: :fixed(0), width: :percent(150) }, [plain, plain]),
    Block.row("extra", Style {}, [spacer, spacer]),
  ]
}

test "inserting an empty block anywhere moves nothing else" (seed: u64, kind: u8) {
  extra = empty_blocks()[kind % 4]
  for_documents(seed, (root, page) => {
    before = lay_out(root, page, measure)
    for changed in insertions(root, extra) {
      after = lay_out(changed, page, measure)
      expect rectangles(after) == rectangles(before) and after.height == before.height
      expect after.canvas == before.canvas
    }
  })
}

// Expects the bands to lead from `top` to `bottom`, and each gap to be as tall as its margins say.
fn expect_path(bands: [Band], top: Int, bottom: Int) {
  var y = top
  for band in bands {
    expect band.top == y
    if band.cause is :margins(gap) { expect merged(gap.margins) == band.size() }
    if band.cause is :rest_of_gap(gap, passed) {
      expect merged(gap.margins) - merged(gap.margins[..passed]) == band.size()
    }

    y = band.bottom
  }

  expect y == bottom
}

fn expect_gaps_add_up(layout: Layout, columns: [BlockId]) {
  whole = layout.bands()
  end = whole.last()?.bottom else 0
  expect_path(whole, 0, end)
  expect layout.height == max(end, 0)

  for upper, above in layout.blocks {
    for lower, below in layout.blocks {
      bands = layout.between(upper, lower)
      is_above = comes_before(layout, (upper, :bottom), (lower, :top))
      expect (bands is not none)
        == (is_above and not are_side_by_side(layout, columns, upper, lower))
      found = bands else continue
      expect_path(found, above.frame.bottom(), below.frame.y)

      // The page's own bands only go through one column of each row.
      if not columns.any(each => is_within(layout, upper, each) or is_within(layout, lower, each)) {
        expect_parts_of_page(whole, found)
      }

      if above.frame.height > 0 and below.frame.height > 0 {
        expect_margins_are_named(layout, columns, upper, lower, found)
      }
    }
  }
}

test "what's named for a gap adds up to the distance between the rectangles" (seed: u64) {
  for_documents(
    seed,
    (root, page) => expect_gaps_add_up(lay_out(root, page, measure), columns_of(root)),
  )
}

// The same document, with `extra` in every place where it could go.
fn stuffed(root: Block<Int>, extra: Block<Int>) -> Block<Int> {
  block = map_inner(root, inner => stuffed(inner, extra))
  :children(children) = block.content else return block
  Block.group(root.name, root.style, [extra] + children.flat_map(child => [child, extra]))
}

test "inserting empty blocks never gets a document refused, even at the limit" (
  seed: u64,
  kind: u8,
) {
  for_extreme_documents(seed, (root, page) => {
    before = lay_out(root, page, measure) catch LayoutError(_) { return }

    // The first ones don't move the document, and the second ones don't move the first.
    once = stuffed(root, Block.group("first", Style {}, []))
    middle = lay_out(once, page, measure)
    expect middle.blocks.filter(block => block.name != "first").map(block => block.frame)
      == before.blocks.map(block => block.frame)

    after = lay_out(stuffed(once, empty_blocks()[kind % 4]), page, measure)
    expect rectangles(after) == rectangles(middle)
    expect after.height == before.height and after.canvas == before.canvas

    for upper, above in middle.blocks {
      for lower, below in middle.blocks {
        bands = middle.between(upper, lower) else continue
        expect_path(bands, above.frame.bottom(), below.frame.y)
      }
    }
  })
}

// The total that the page's bands put down to one cause.
fn total(bands: [Band], cause: Cause) -> Int {
  bands.sum(band => if band.cause == cause { band.size() } else { 0 })
}

test "borders, padding and content are put down to the blocks that have them" (seed: u64) {
  for_documents(seed, (root, page) => {
    layout = lay_out(root, page, measure)
    bands = layout.bands()
    columns = columns_of(root)
    for id, entry in root.in_order() {
      Placed { border, padding, content, .. } = layout.blocks[id]
      expect total(bands, :content(id)) == 0 or entry.block.content is :leaf(_)
      if not is_followed(layout, columns, bands, id) { continue }

      expect total(bands, :border(id, :top)) == border.top
      expect total(bands, :border(id, :bottom)) == border.bottom
      expect total(bands, :padding(id, :top)) == padding.top
      expect total(bands, :padding(id, :bottom)) == padding.bottom
      expect total(bands, :content(id))
        == if entry.block.content is :leaf(area) { measure(area, content.width) } else { 0 }
      expect bands.all(
        band => band.cause != :spare(id)
          or band.bottom == content.bottom()
          or (columns.has(id) and band.top == content.y)
      )
    }
  })
}

// Whether the bands go through every column that a block is in, judging by the blocks they name.
fn is_followed(layout: Layout, columns: [BlockId], bands: [Band], block: BlockId) -> Bool {
  named = bands.flat_map(band => blocks_named(band))
  columns.all(
    column => not is_within(layout, block, column) or named.any(id => is_within(layout, id, column))
  )
}

fn blocks_named(band: Band) -> List<BlockId> {
  match band.cause {
    :margins(gap) | :rest_of_gap(gap, _) => gap.margins.map(margin => margin.block)
    :border(id, _) | :padding(id, _) | :content(id) | :cut_off(id) | :spare(id) => [id]
  }
}

test "an overflow or unfilled height can be seen in the rectangles" (seed: u64) {
  for_documents(seed, (root, page) => {
    layout = lay_out(root, page, measure)
    entries = root.in_order()
    for band in layout.bands() {
      :spare(id) = band.cause else continue
      room = layout.blocks[id].content
      inside: List<Rect> = if entries[id].block.content is :leaf(area) {
        [Rect { ..room, height: measure(area, room.width) }]
      } else {
        layout.blocks.filter(block => block.parent == id).map(block => block.frame)
      }

      is_above = entries[id].seat?.align is :middle | :bottom and band.top == room.y
      if band.size() < 0 {
        expect inside.any(rect => rect.bottom() >= room.bottom() - band.size())
      } else if entries[id].block.content is :columns(_) {
        expect inside.is_empty() or inside.any(rect => rect.bottom() <= room.bottom() - band.size())
      } else if not is_above and inside.last() is some(rect) and rect.height > 0 {
        expect rect.bottom() <= room.bottom() - band.size()
      }
    }
  })
}

test "margins are cut off by the block that they're in, and by no more than their gap" (seed: u64) {
  for_documents(seed, (root, page) => {
    layout = lay_out(root, page, measure)
    bands = layout.bands()
    for at, band in bands {
      :cut_off(id) = band.cause else continue
      :margins(gap) = bands[at - 1].cause else panic("only a gap can be cut off")
      expect gap.margins.all(margin => is_inside(layout, edge_of(layout, gap, margin).0, id))
      expect band.size().sign() == -gap.size().sign() and band.size().abs() <= gap.size().abs()

      // It keeps all of the gap that fits.
      expect band.bottom == layout.blocks[id].content.bottom() or band.size() == -gap.size()
    }
  })
}

// Expects each band between two blocks to be one of the page's, or a part of one of its gaps.
fn expect_parts_of_page(whole: [Band], bands: [Band]) {
  for band in bands {
    match band.cause {
      :margins(part) | :rest_of_gap(part, _) => {
        expect not part.margins.is_empty()
        expect whole.any(
          each => each.cause is :margins(gap)
            and gap.margins.first_items(part.margins.size) == part.margins
        )
      }
      else => expect whole.has(band)
    }
  }
}

// Expects the bands to name every margin from the bottom of `upper` to the top of `lower`, apart
// from those in columns that hold neither.
fn expect_margins_are_named(
  layout: Layout,
  columns: [BlockId],
  upper: BlockId,
  lower: BlockId,
  bands: [Band],
) {
  aside = columns.filter(
    each => not is_within(layout, upper, each) and not is_within(layout, lower, each)
  )
  for id, block in layout.blocks {
    if aside.any(column => is_within(layout, id, column)) { continue }
    for side in Side.all {
      size = if side is :top { block.margin.top } else { block.margin.bottom }
      is_outside = comes_before(layout, (id, side), (upper, :bottom))
        or comes_before(layout, (lower, :top), (id, side))
      if size == 0 or is_outside { continue }
      margin = Margin { block: id, side: if side is :top { :top } else { :bottom }, size }
      expect bands.any(band => band.cause is :margins(gap) and gap.margins.has(margin))
    }
  }
}

fn expect_margins_are_in_their_gaps(layout: Layout) {
  for id, block in layout.blocks {
    above =
      layout.gap_above(id).margins.filter(margin => margin.block == id and margin.side is :top)
    below =
      layout.gap_below(id).margins.filter(margin => margin.block == id and margin.side is :bottom)
    expect above.sum(margin => margin.size) == block.margin.top
    expect below.sum(margin => margin.size) == block.margin.bottom
  }
}

test "a block's margins are in the gaps above and below it" (seed: u64) {
  for_documents(
    seed,
    (root, page) => expect_margins_are_in_their_gaps(lay_out(root, page, measure)),
  )
}

fn expect_widths_add_up(layout: Layout, columns: [BlockId], page: Space) {
  for id, block in layout.blocks {
    around = block.parent.map(parent => layout.blocks[parent].content)
      else Rect { x: 0, y: 0, width: page.width, height: 0 }

    // A column starts where the one before it ends, and only the last reaches its parent's right.
    beside = columns.filter(column => layout.blocks[column].parent == block.parent)
    previous = beside.last_where(column => column < id).map(column => layout.blocks[column])
    left = previous.map(column => column.frame.right() + column.margin.right) else around.x
    expect left + block.margin.left == block.frame.x
    expect block.frame.x + block.border.left + block.padding.left == block.content.x
    expect block.content.right() + block.padding.right + block.border.right == block.frame.right()
    if beside.all(column => column <= id) {
      expect block.frame.right() + block.margin.right == around.right()
    }

    expect block.frame.y + block.border.top + block.padding.top == block.content.y
    expect block.content.bottom() + block.padding.bottom + block.border.bottom
      == block.frame.bottom()
  }
}

test "a block's parts fill its parent's width and its own frame" (seed: u64) {
  for_documents(
    seed,
    (root, page) => expect_widths_add_up(lay_out(root, page, measure), columns_of(root), page),
  )
}

// The same document with nothing in its columns.
fn with_columns_cleared(root: Block<Int>) -> Block<Int> {
  :columns(columns) = root.content else return map_inner(root, with_columns_cleared)
  Block.row(root.name, root.style, columns.map(column => Column.new("", column.block.style, [])))
}

// The left and the width of each column that isn't inside another.
fn outer_columns(root: Block<Int>, page: Space) -> List<(Int, Int)> {
  layout = lay_out(root, page, measure)
  columns = columns_of(root)
  columns
    .filter(id => not columns.any(outer => is_inside(layout, id, outer)))
    .map(id => (Int(layout.blocks[id].frame.x), Int(layout.blocks[id].frame.width)))
}

test "no content changes a column's width" (seed: u64) {
  for_documents(seed, (root, page) => {
    expect outer_columns(with_columns_cleared(root), page) == outer_columns(root, page)
  })
}

fn without_spacings(root: Block<Int>) -> Block<Int> {
  Block { ..map_inner(root, without_spacings), style: Style { ..root.style, spacing: 0 } }
}

test "a spacing changes no width or reported margin, and moves nothing sideways" (seed: u64) {
  for_documents(seed, (root, page) => {
    plain = lay_out(without_spacings(root), page, measure)
    for id, block in lay_out(root, page, measure).blocks {
      Placed { frame, content, margin, .. } = plain.blocks[id]
      expect block.frame.x == frame.x and block.frame.width == frame.width
      expect block.content.x == content.x and block.content.width == content.width
      expect block.margin == margin
    }
  })
}

test "a spacing is only ever between two blocks that aren't empty, and is there once" (seed: u64) {
  for_documents(seed, (root, page) => {
    layout = lay_out(root, page, measure)
    (entries, is_empty) = (root.in_order(), emptiness(root, layout))

    var is_spaced_below = List.filled(entries.size, false), last = Map<BlockId, BlockId>()
    for id, entry in entries {
      group = entry.parent else continue
      if is_empty[id] or entry.seat is not none or entries[group].block.style.spacing == 0 {
        continue
      }

      if last.get(group) is some(upper) { is_spaced_below[upper] = true }
      last[group] = id
    }

    var expected = List<Gap>()
    for id, block in layout.blocks {
      if not is_spaced_below[id] { continue }
      gap = layout.gap_below(id)
      at = gap.margins.find_where(margin => margin.side is :spacing) else panic("it has no spacing")
      expect gap.margins[at].block == block.parent
      expect gap.margins[..at].all(margin => is_within(layout, margin.block, id))
      expect gap.margins[at + 1..].all(
        margin => margin.side is not :spacing and not is_within(layout, margin.block, id)
      )

      expected.push(gap)
    }

    // Every other gap is above or below some block too.
    for id in 0..entries.size {
      for gap in [layout.gap_above(id), layout.gap_below(id)] {
        expect expected.has(gap) or gap.margins.all(margin => margin.side is not :spacing)
      }
    }
  })
}

// These documents have values from the whole range of each type.
test "any document is laid out by the rules, or is too large" (root: Block<Length>, page: Space) {
  layout = lay_out(root, page, (height, _) => height) catch LayoutError(error) {
    expect error.problem is :too_large and error.name == root.in_order()[error.block].block.name
    return
  }

  expect_no_merge_through_edges(layout)
  expect_gaps_add_up(layout, columns_of(root))
  expect_margins_are_in_their_gaps(layout)
  expect_widths_add_up(layout, columns_of(root), page)
}
