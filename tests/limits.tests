// Checks that a document is only refused if something in it really is too large.

import blockflow {
  Block, BlockId, Column, Layout, LayoutError, Margins, Offset, Padding, Sides, Space, Style,
  lay_out, max_length,
}
import ./documents { emptiness, for_documents, measure }
import ./helpers { column, frame, group, id_of, leaf, margins, page_of, reasons, row, tops }

expect max_length == 1_000_000_000_000_000

test "any one length can be as large as the limit" {
  most = max_length
  style = each(
    margins(most, 0),
    margins(0, most),
    margins(-most, 0),
    margins(0, -most),
    Style { margin: Margins { left: :fixed(most) } },
    Style { margin: Margins { right: :fixed(most) } },
    Style { margin: Margins { left: :fixed(-most) }, width: :fixed(most) },
    Style { border: Sides { top: most } },
    Style { border: Sides { right: most } },
    Style { padding: Padding { bottom: :fixed(most) } },
    Style { padding: Padding { left: :fixed(most) } },
    Style { width: :fixed(most), height: :fixed(most) },
    Style { min_width: :fixed(most), min_height: :fixed(most) },
    Style { max_width: :fixed(most), max_height: :fixed(most) },
  )

  expect lay_out(
    leaf("a", 0, style),
    Space { width: each(0, most) },
    (height, _) => height,
  ) succeeds
}

test "margins that are absorbed or canceled don't count toward the limit" {
  huge = margins(max_length, -max_length)
  layout = page_of([
    leaf("a", 5),
    group("huge", [group("same", [], margins(-max_length, max_length))], huge),
    leaf("b", 5),
  ])
  expect frame(layout, "b").y == 5
}

test "an empty first child is judged by where it ends up" {
  card = group("card", [group("empty", [], margins(20, 0)), leaf("b", 5, margins(-20, 0))])
  expect frame(page_of([leaf("a", max_length - 5), card]), "empty").y == max_length - 5
}

test "an empty block that does lie beyond the limit is named" {
  empty = group("empty", [], margins(20, -20))
  expect page_of([leaf("a", max_length - 5), empty]) fails LayoutError {
    name: "empty",
    problem: :too_large,
    ..,
  }
}

fn distance(layout: Layout, upper: Str, lower: Str) -> Int? {
  (try layout.between(id_of(layout, upper), id_of(layout, lower))).sum(band => band.size())
}

test "a blank block can lie between margins that cancel beyond the limit" {
  (empty, b) = (group("empty", []), leaf("b", 10, margins(-max_length, 0)))
  layout = page_of(
    each(
      [leaf("a", 10, margins(0, max_length)), empty, b],
      [group("list", [leaf("a", 10), empty, b], Style { spacing: max_length })],
    )
  )

  expect tops(layout, ["empty", "b"]) == [10, 10] and layout.height == 20
  expect distance(layout, "a", "empty") == 0 and distance(layout, "empty", "b") == 0
  expect (try reasons(layout, "empty", "b")) == try reasons(layout, "a", "b")
}

test "the same goes for the limit above the page" {
  a = leaf("a", 10, margins(-20, -max_length))
  layout = page_of([a, group("empty", []), leaf("b", 10, margins(max_length, 0))])
  expect tops(layout, ["a", "empty", "b"]) == [-20, -10, -10]
}

test "such a block lies after as many of the margins above it as leave it within the limit" {
  layout = page_of([
    group("outer", [leaf("a", 10, margins(0, 5)), group("near", [])], margins(0, max_length)),
    group("far", [leaf("inside", 0)]),
    leaf("back", 0, margins(-30, 0)),
    group("own", []),
    leaf("b", 10, margins(-max_length, 0)),
  ])

  expect tops(layout, ["near", "far", "inside", "own"]) == [15, 15, 15, max_length - 20]
  expect distance(layout, "near", "far") == 0
  expect distance(layout, "far", "own") == max_length - 35
}

test "in a column, such a block is judged by where it lies on the page" {
  blocks = [
    leaf("a", 10, margins(0, max_length)),
    group("empty", []),
    leaf("b", 10, margins(-max_length, 0)),
  ]
  expect frame(page_of([row("row", [column("A", blocks)])]), "empty").y == 10
  raised = row("row", [column("A", blocks)], margins(-10, 0))
  expect frame(page_of([raised]), "empty").y == max_length
}

test "an empty block that has a margin on it or inside it still has to lie within the limit" {
  expect page_of([
    leaf("a", 10),
    leaf("e", 0, margins(max_length, 0)),
    leaf("b", 10),
  ]) fails LayoutError { problem: :too_large, .. }

  e = each(
    leaf("e", 0, margins(1, 0)),
    leaf("e", 0, margins(0, 1)),
    group("e", [leaf("", 0, margins(0, 1))]),
  )
  (a, b) = (leaf("a", 10, margins(0, max_length)), leaf("b", 10, margins(-max_length, 0)))
  expect page_of([a, e, b]) fails LayoutError { name: "e", problem: :too_large, .. }
}

test "an empty row's columns still have to start within the limit" {
  far = Style { margin: Margins { left: :fixed(max_length) }, width: :fixed(2) }
  expect page_of([group("far", [row("row", [column("A")])], far)]) succeeds
  expect page_of([group("far", [row("row", [column("A"), column("B")])], far)]) fails LayoutError {
    name: "B",
    problem: :too_large,
    ..,
  }
}

test "the block that's named is the one whose own size or position is too large" {
  far = Style { margin: Margins { left: :fixed(max_length) } }
  expect page_of([group("outer", [leaf("a", 1), leaf("inner", 1, far)], far)]) fails LayoutError {
    block: 3,
    ..,
  }

  broad = Style { width: :fixed(max_length), border: Sides { right: 1 } }
  expect page_of([leaf("a", 1), leaf("broad", 1, broad), leaf("b", 1)]) fails LayoutError {
    block: 2,
    ..,
  }

  tall = Style { height: :fixed(max_length) }
  expect page_of([
    leaf("a", 1),
    group("tall", [leaf("b", 1)], tall),
    leaf("c", 1),
  ]) fails LayoutError { block: 2, .. }
}

// Lays out a document with everything in it moved down by `distance`.
fn moved(root: Block<Int>, page: Space, distance: Offset) -> Layout {
  lay_out(
    group("", [root], Style { ..margins(distance, 0), border: Sides { top: 1 } }),
    page,
    measure,
  )
}

// Every position in a layout that `moved` made. Its own bands only go through one column of each
// row, so the others' come from the distances to each block, from before the document and after it.
fn positions_in(root: Block<Int>, page: Space, layout: Layout) -> List<Int> {
  var positions = layout.bands().map(band => Int(band.bottom))
  for block in layout.blocks { positions += [Int(block.frame.y), block.frame.bottom()] }

  edged = Style { border: Sides { top: 1 } }
  marked = lay_out(group("", [leaf("", 0), root, leaf("", 0)], edged), page, measure)
  for at, entry in root.in_order() {
    if entry.block.content is :leaf(area) {
      room = layout.blocks[at + 1].content
      positions.push(room.y + measure(area, room.width))
    }

    id = at + 2
    ways = (marked.between(1, id) else []) + (marked.between(id, marked.blocks.size - 1) else [])
    positions += ways
      .filter(band => band.cause is not :rest_of_gap(_, _))
      .map(band => Int(band.bottom))
  }

  positions
}

// Whether each block is empty, with no top or bottom margin on it or inside it, apart from what's
// inside a row. Columns aren't counted as blank.
fn blankness(root: Block<Int>, page: Space) -> List<Bool> {
  layout = lay_out(root, page, measure)
  var is_blank = emptiness(root, layout)
  for id, entry in reverse root.in_order() {
    margin = layout.blocks[id].margin
    if margin.top != 0 or margin.bottom != 0 or entry.seat is not none { is_blank[id] = false }
    if not is_blank[id] and entry.seat is none and entry.parent is some(parent) {
      is_blank[parent] = false
    }
  }

  is_blank
}

// Takes the blocks with these ids out of the one whose id is `id`.
fn without(block: Block<Int>, id: BlockId, unwanted: [BlockId]) -> Block<Int> {
  var content = block.content, next = id + 1
  if edit content is :children(children) {
    for child in replace(edit children, []) {
      if not unwanted.has(next) { children.push(without(child, next, unwanted)) }
      next += child.in_order().size
    }
  }

  if block.content is :columns(columns) {
    content = :columns(columns.map(column => {
      kept = without(column.block, next, unwanted)
      next += column.block.in_order().size
      Column { ..column, block: kept }
    }))
  }

  Block { ..block, content }
}

fn reach_of(root: Block<Int>, page: Space, direction: Int) -> Int {
  positions_in(root, page, moved(root, page, 0)).map(y => y * direction).max() else 0
}

test "a document can reach the limit at either end, and go no further" (seed: u64, is_up: Bool) {
  direction = if is_up { -1 } else { 1 }
  for_documents(seed, (root, page) => {
    layout = moved(root, page, 0)
    reach = reach_of(root, page, direction)
    distance = (max_length - reach) * direction

    expect moved(root, page, distance).blocks.map(block => block.frame.y - distance)
      == layout.blocks.map(block => Int(block.frame.y))

    // It only goes further if nothing but blank blocks had reached the limit.
    further = Offset.of(distance + direction) else return
    var outermost = List<BlockId>()
    for id, is_blank in blankness(root, page) {
      if is_blank and layout.blocks[id + 1].frame.y * direction == reach { outermost.push(id) }
    }

    if reach_of(without(root, 0, outermost), page, direction) == reach {
      expect moved(root, page, further) fails LayoutError { problem: :too_large, .. }
    } else {
      expect moved(root, page, further) succeeds
    }
  })
}
