import ./sizing { Space, resolve }
import ./style { Margins, Padding, Sides, Style }

fn sizes_of(style: Style) -> Sizes { resolve(style, Space { width: 100 }) }

// Runs block 0 around block 1, which is a leaf that's 20 high with margins of 10 and 30.
fn around_leaf(style: Style) -> (Flow, Span) {
  outer = sizes_of(Style { ..style, margin: Margins.vertical(4, 6) })
  inner = sizes_of(Style { margin: Margins.vertical(10, 30) })

  var flow = Flow.new()
  outer_gap = flow.enter(0, outer)
  inner_gap = flow.enter(1, inner)
  flow.add_content(1, 20)
  _ = flow.leave(1, inner, inner_gap)
  span = flow.leave(0, outer, outer_gap)
  flow.close_gap()
  (flow, span)
}

fn edge(gap: Size, passed: Size) -> Edge { Edge { gap, passed } }
fn moves(flow: Flow) -> List<Int> { flow.bands.map(band => band.size()) }

test "a child's margins merge with its parent's" {
  (flow, span) = around_leaf(Style {})
  expect moves(flow) == [10, 20, 30]
  expect span == Span { top: 10, content_height: 20, top_edge: edge(0, 2), bottom_edge: edge(2, 0) }
}

test "padding and borders keep a child's margins inside" {
  (flow, span) = around_leaf(Style { border: Sides.all(1), padding: Padding.all(2) })
  expect moves(flow) == [4, 1, 2, 10, 20, 30, 2, 1, 6]
  expect span == Span { top: 4, content_height: 60, top_edge: edge(0, 1), bottom_edge: edge(8, 0) }
}

test "a height keeps the last child's bottom margin inside, but not its top one" {
  (flow, span) = around_leaf(Style { height: :fixed(20) })
  expect moves(flow) == [10, 20, 30, -30, 6]
  expect flow.bands[3].cause == :cut_off(0)
  expect span.content_height == 20
}

test "a limit keeps the last child's bottom margin inside only if it changes the height" {
  expect moves(around_leaf(Style { min_height: :fixed(20) }).0) == [10, 20, 30]
  expect moves(around_leaf(Style { max_height: :fixed(20) }).0) == [10, 20, 30]
  expect moves(around_leaf(Style { min_height: :fixed(90) }).0) == [10, 20, 30, 40, 6]
  expect moves(around_leaf(Style { max_height: :fixed(5) }).0) == [10, 20, 30, -30, -15, 6]
}

test "an empty block's margins merge with each other, and leave the gap open" {
  sizes = sizes_of(Style { margin: Margins.vertical(10, 25) })
  var flow = Flow.new()
  gap_above = flow.enter(0, sizes)
  flow.add_content(0, 0)
  expect flow.leave(0, sizes, gap_above)
    == Span { top: 10, content_height: 0, top_edge: edge(0, 1), bottom_edge: edge(0, 1) }
  expect flow.bands.is_empty() and flow.open_gap.size() == 25
}
