import ./sizing { Space, resolve }
import ./style { Margins, Padding, Sides, Style }

fn sizes_of(style: Style) -> Sizes { resolve(style, Space { width: 100 }) }

// Runs block 0 around block 1, which is a leaf that's 20 high with margins of 10 and 30.
fn around_leaf(style: Style) -> (Flow, Span) {
  outer = sizes_of(Style { ..style, margin: Margins.vertical(4, 6) })
  inner = sizes_of(Style { margin: Margins.vertical(10, 30) })

  var flow = Flow.new()
  outer_gap = flow.enter(0, outer).gap
  inner_gap = flow.enter(1, inner).gap
  flow.add_content(1, 20)
  _ = flow.leave(1, inner, inner_gap)
  span = flow.leave(0, outer, outer_gap)
  flow.close_gap()
  (flow, span)
}

fn edge(gap: Size, passed: Size) -> Edge { Edge { gap, passed } }
fn moves(flow: Flow) -> List<Int> { flow.bands.map(band => band.size()) }

test "a child's margins merge with its parent's" {
  (flow, span) = around_leaf(Style {})
  expect moves(flow) == [10, 20, 30]
  expect span == Span { top: 10, content_height: 20, top_edge: edge(0, 2), bottom_edge: edge(2, 0) }
}

test "padding and borders keep a child's margins inside" {
  (flow, span) = around_leaf(Style { border: Sides.all(1), padding: Padding.all(2) })
  expect moves(flow) == [4, 1, 2, 10, 20, 30, 2, 1, 6]
  expect span == Span { top: 4, content_height: 60, top_edge: edge(0, 1), bottom_edge: edge(8, 0) }
}

test "a height keeps the last child's bottom margin inside, but not its top one" {
  (flow, span) = around_leaf(Style { height: :fixed(20) })
  expect moves(flow) == [10, 20, 30, -30, 6]
  expect flow.bands[3].cause == :cut_off(0)
  expect span.content_height == 20
}

test "a limit keeps the last child's bottom margin inside only if it changes the height" {
  expect moves(around_leaf(Style { min_height: :fixed(20) }).0) == [10, 20, 30]
  expect moves(around_leaf(Style { max_height: :fixed(20) }).0) == [10, 20, 30]
  expect moves(around_leaf(Style { min_height: :fixed(90) }).0) == [10, 20, 30, 40, 6]
  expect moves(around_leaf(Style { max_height: :fixed(5) }).0) == [10, 20, 30, -30, -15, 6]
}

test "an empty block's margins merge with each other, and leave the gap open" {
  sizes = sizes_of(Style { margin: Margins.vertical(10, 25) })
  var flow = Flow.new()
  gap_above = flow.enter(0, sizes).gap
  flow.add_content(0, 0)
  expect flow.leave(0, sizes, gap_above)
    == Span { top: 10, content_height: 0, top_edge: edge(0, 1), bottom_edge: edge(0, 1) }
  expect flow.bands.is_empty() and flow.open_gap.size() == 25
}

// Leads through column 1 of row 0, whose content is at 100. It holds a leaf that's 20 high.
fn through_column(style: Style, align: Align, row_height: Length) -> Passage {
  inner = sizes_of(Style { margin: Margins.vertical(3, 5) })
  var content = Flow.new()
  gap_above = content.enter(2, inner).gap
  content.add_content(2, 20)
  _ = content.leave(2, inner, gap_above)

  sizes = sizes_of(Style { ..style, margin: Margins.vertical(4, 6) })
  Bay { column: 1, sizes, align, row: 0, row_top: 100, row_height }.lead_through(content)
}

test "a column's margins merge with nothing, and those inside it stay inside" {
  passage = through_column(Style {}, :top, 38)
  expect moves(passage.flow) == [4, 3, 20, 5, 6, 0]
  expect (passage.top, passage.height, passage.origin, passage.flow.y) == (104, 28, 104, 138)
}

test "a column grows to fill its row, and sets its content in the room that it gains" {
  expect moves(through_column(Style {}, :top, 49).flow) == [4, 3, 20, 5, 11, 6, 0]
  expect moves(through_column(Style {}, :middle, 49).flow) == [4, 5, 3, 20, 5, 6, 6, 0]
  expect moves(through_column(Style {}, :bottom, 49).flow) == [4, 11, 3, 20, 5, 6, 0]
  expect moves(through_column(Style { padding: Padding.all(2) }, :bottom, 49).flow)
    == [4, 2, 7, 3, 20, 5, 2, 6, 0]
}

test "a column only grows up to its maximum, and only if its height is automatic" {
  style = each(Style { max_height: :fixed(30) }, Style { height: :fixed(30) })
  flow = through_column(style, :top, 49).flow
  expect moves(flow) == [4, 3, 20, 5, 2, 6, 9, 0]
  expect flow.bands[4].cause == :spare(1) and flow.bands[6].cause == :spare(0)
}

test "a column never shrinks, and content that doesn't fit starts at the top" {
  expect moves(through_column(Style {}, each(Align.all), 30).flow) == [4, 3, 20, 5, 6, -6, -2, 0]
  expect through_column(Style { height: :fixed(9) }, each(Align.all), 90).origin == 104
}
