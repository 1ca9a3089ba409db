// Takes a document's blocks through sizing and the flow, in order, and collects their rectangles.

must only panic explicitly

part empty, sheet, visit
part proofs/edges, proofs/empty, proofs/lanes, proofs/margins, proofs/sheet, proofs/spacing
part proofs/steps, proofs/walk

import ./band { Edge }
import ./exact/column { Stand }
import ./exact/cursor { Exit, Mark }
import ./exact/document {
  Open, Item, Site, State, Spot, after, document_fits, end_of, exit_of, foot_of, inner_end_of,
  is_nested, last_item_is_open, opened, own_top, parent_of, site_of, spot_of,
}
import ./exact/ledge { ledge_above }
import ./exact/outline { is_parent, is_seated }
import ./exact/shape { is_in_range }
import ./exact/division { Division }
import ./flow { Bay, Flow, Held, Passage }
import ./gap { Margin, Side, includes, inserted, named, sizes_in }
import ./ledges { Ledge, are_ledges, ledges_in }
import ./page {
  Fork, Lane, Layout, Links, Placed, Rect, Stop, is_followed, is_forked, is_linked, is_placed,
  lies_at,
}
import ./row { Row }
import ./sizing { Sizes, Space, resolve }
import ./span { Span }
import ./style { Align, Style }
import ./tree { Seat }
import ./units { BlockId, Length, Offset, TooLarge, max_length, to_length, to_offset }
import ./widths { ColumnTooLarge, Slot, are_slots, divide }

pub type Problem = too_large | negative_height(Int)

// Says which block couldn't be laid out, and why.
pub data LayoutError { block: BlockId, name: Text, problem: Problem }

LayoutError is Shown {
  fn text(self) -> Text {
    reason = match @problem {
      :too_large => "a size or a position is beyond {max_length}"
      :negative_height(height) => "its height was measured as {height}"
    }

    "can't lay out block {@block} ({@name}): {reason}"
  }
}

// `open` has the blocks that haven't been left, with the innermost last.
pub type Walk {
  pub readonly page: Space,

  // A flow for each lane. Lane 0 is the page, and each column starts a new one for all that it
  // holds.
  flows: List<Flow>,
  visits: List<Visit> = [],
  rows: Map<BlockId, Row> = Map(),
  open: List<BlockId> = [],

  // The height that was measured for each block, which is 0 unless it's a leaf.
  measured: List<Length> = [],

  // The document so far, for claims.
  pub readonly items: ProofOnly<List<Item>> = proof_only([]),

  // The column that each lane belongs to. The page's has none.
  owners: ProofOnly<List<Int>> = proof_only([-1]),
}
  claim every method except [visit] { @page == old @page }
  claim @measured == @items.map(item => item.leaf else 0)

internal fn Walk.new(page: Space) -> Walk {
  claim result.is_ready() and result.items.is_empty() and result.page == page

  Walk { page, flows: [Flow.new()] }
}

fn Walk.visit(self, id: BlockId) -> edit Visit {
  @visits.get(id) else panic("an id is that of a block that was entered")
}

// These two take a field and not the whole walk, so that a row and a flow can be used together.
fn flow_of(flows: [Flow], lane: Size) -> edit Flow {
  flows.get(lane) else panic("every lane has a flow")
}

fn row_of(rows: Map<BlockId, Row>, parent: BlockId?) -> edit Row {
  rows.get(parent else panic("a column has a parent")) else panic("a column's parent is a row")
}

fn Walk.error(self, block: BlockId, problem: Problem) -> LayoutError {
  LayoutError { block, name: @visit(block).name, problem }
}

// Starts the next block in the document, and returns the width of its content. If it's a row,
// `columns` has the styles of its columns.
internal fn Walk.enter(
  edit self,
  name: Str,
  style: Style,
  parent: BlockId?,
  seat: Seat?,
  columns: [Style],
) -> Length fails LayoutError | ColumnTooLarge {
  spec item = Item {
    depth: depth_under(old @items, parent),
    name,
    style,
    leaf: none,
    seat,
    columns,
  }

  spec state = after(old @items, (old @page).room()).leave_to(item.depth)

  proved require @is_ready() and is_parent(@items, @items.size, item.depth, parent)
  proved require is_seated(@items, item, parent)
  claim never panics
  claim if succeeds { @items == old @items + [item] }
  claim if succeeds { @is_ready() and result == state.next(item).shape.width }
  claim if fails { not state.enter(item).fits }
  claim if fails LayoutError(error) { is_refusal(error, old @items + [item]) }
  claim if fails ColumnTooLarge(error) { error.index < columns.size }

  @leave_up_to(parent)
  spec before = self
  proof is_at_parent(before, parent)

  id = @visits.size
  visit = if seat is some(taken) {
    @enter_column(name, style.spacing, parent, taken)
  } else {
    @enter_stacked(name, style, parent) catch _ {
      fail LayoutError { block: id, name, problem: :too_large }
    }
  }

  if not columns.is_empty() {
    @rows[id] = Row { slots: divide(columns, visit.sizes.inner_space(), visit.content_x) }
  }

  width = visit.sizes.width
  @visits.push(visit)
  @measured.push(0)
  @open.push(id)
  @items = proof_only(@items + [item])

  // Without this step, the next takes a long search.
  prove @visits.last() is some(last) and (last.is_column() or @has_passed_top(before, last))
  proof enter_keeps_valid(before, self, item)
  width
}

fn Walk.enter_stacked(edit self, name: Str, style: Style, parent: BlockId?) -> Visit
    fails TooLarge {
  spec state = (old self).state()
  spec item = Item { depth: 0, name, style, leaf: none, seat: none, columns: [] }

  proved require @is_valid() and @open.last() == parent
  claim never panics
  claim identical(self, Walk { ..old self, flows: @flows })
  claim succeeds == state.enter(item).fits
  claim if succeeds {
    result.is_opened(item, state.next(item))
      and (result.name == name and result.parent == parent)
      and result.stage is :open_stacked(_)
      and @has_passed_top(old self, result)
      and @flows[result.lane].cursor() == state.enter(item).cursor
  }

  proof is_at_parent(self, parent)
  (space, parent_x, lane) = if parent is some(id) {
    outer = @visit(id)
    (outer.sizes.inner_space(), outer.content_x, outer.lane)
  } else {
    (@page, 0, 0)
  }

  prove space.room() == state.room() and parent_x == (state.open.last()?.x else 0)
  sizes = resolve(style, space)
  content_x = to_offset(parent_x + sizes.margin.left + sizes.border.left + sizes.padding.left)
  start = flow_of(edit @flows, lane).enter(@visits.size, sizes)
  Visit {
    name,
    parent,
    sizes,
    spacing: style.spacing,
    content_x,
    lane,
    stage: :open_stacked(start),
  }
}

fn Walk.enter_column(edit self, name: Str, spacing: Length, parent: BlockId?, seat: Seat) -> Visit {
  Slot { sizes, content_x } =
    row_of(@rows, parent).slots.get(seat.index) else panic("every column has a slot")
  lane = @flows.size
  @flows.push(Flow.new())
  @owners = proof_only(@owners + [@visits.size])
  Visit { name, parent, sizes, spacing, content_x, lane, stage: :open_column(seat.align) }
}

// Gives a leaf the height that the caller measured.
internal fn Walk.add_content(edit self, leaf: BlockId, measured: Int) fails LayoutError {
  spec items = with_height(old @items, measured)

  proved require @is_ready() and leaf == @items.size - 1 and @items[leaf].leaf is none
  proved require @items[leaf].seat is none and @items[leaf].columns.is_empty()
  claim never panics
  claim if succeeds { @items == items }
  claim if succeeds { @is_ready() }
  claim if fails error {
    error.block == leaf
      and error.name == items[leaf].name
      and if measured < 0 {
        error.problem == :negative_height(measured)
      } else {
        error.problem is :too_large and not after(items, @page.room()).fits
      }
  }

  proof is_at_parent(self, leaf)
  if measured < 0 { fail @error(leaf, :negative_height(measured)) }
  height = Length.of(measured) else fail @error(leaf, :too_large)
  flow_of(edit @flows, @visit(leaf).lane).add_content(leaf, height) catch _ {
    fail @error(leaf, :too_large)
  }

  @measured[leaf] = height
  @items = proof_only(items)
  proof content_keeps_valid(old self, self, height)
}

// Leaves every block that's open inside `outer`, or every block at all if that's none.
fn Walk.leave_up_to(edit self, outer: BlockId?) {
  spec depth = depth_under(old @items, outer)

  proved require @is_valid() and @is_open(outer)
  claim never panics
  claim @items == old @items
  claim if succeeds { @is_valid() and @open.size == depth and @is_open(outer) }
  claim if fails error {
    is_refusal(error, @items) and not after(@items, @page.room()).leave_to(depth).fits
  }

  while @open.last() != outer and @open.pop() is some(id) {
    invariant @is_valid() and @is_open(outer) and @items == old @items

    proof stays_too_large(after(@items, @page.room()), @open.size, depth)
    @leave(id) catch _ { fail @error(id, :too_large) }
  }
}

// Leaves the block that has just been taken off `open`.
fn Walk.leave(edit self, id: BlockId) fails TooLarge {
  spec before = Walk { ..old self, open: old @open + [id] }

  proved require Walk { ..self, open: @open + [id] }.is_valid()
  claim never panics
  claim @items == old @items and @open == old @open
  claim id < min(@visits.size, @items.size) and @visits[id].name == @items[id].name
  claim if succeeds { @is_valid() }
  claim if fails { not before.state().leave().fits }

  proof is_at_parent(before, id)
  proof held_belongs(before, id)
  proof has_parents_spacing(before, id)
  Visit { lane, stage, .. } = @visit(id)
  ending = Ending { inner_end: flow_of(@flows, lane).here(), end: @visits.size }
  match stage {
    :open_column(align) => {
      @add_to_row(id)
      @visit(id).stage = :left_column(align, ending)
    }
    :open_stacked(start) => {
      span = @pass_bottom(id, start.gap)
      spec passed = @flows[lane]
      if not span.is_empty() { @hold_spacing_below(id) }
      proof holding_moves_nothing(
        before.flows[lane],
        passed,
        @flows[lane],
        id,
        before.visits[id],
        span,
      )
      @visit(id).stage = :left_stacked(start, span, ending)
    }
    :left_column(_, _) | :left_stacked(_, _, _) => panic("a block is only left once")
  }

  proof leave_keeps_valid(before, self, id)
}

fn Walk.add_to_row(edit self, column: BlockId) {
  Visit { parent, sizes, lane, .. } = @visit(column)
  row_of(edit @rows, parent).add_column(column, sizes, flow_of(@flows, lane))
}

// Takes a stacked block's flow past its columns, if it's a row, and past its bottom edges.
fn Walk.pass_bottom(edit self, id: BlockId, gap_above: Size) -> Span fails TooLarge {
  proved require @visits.get(id) is some(visit)
    and visit.is_open()
    and visit.gap_above() == gap_above
  proved require @is_in_its_flow(id) and @has_row(id)

  Visit { sizes, lane, .. } = @visit(id)
  edit flow = flow_of(edit @flows, lane)
  if edit @rows.get(id) is some(row) {
    row.leave(edit flow, id, sizes, gap_above)
  } else {
    flow.leave(id, sizes, gap_above)
  }
}

fn Walk.hold_spacing_below(edit self, id: BlockId) {
  Visit { parent, lane, .. } = @visit(id)
  group = parent else return
  flow_of(edit @flows, lane).hold_spacing(group, @visit(group).spacing)
}

internal fn Walk.finish(take self) -> Layout fails LayoutError {
  spec items = old @items

  proved require @is_ready() and not items.is_empty()
  claim never panics
  claim if succeeds { result.document() == items and result.is_exact(old @page) }
  claim if succeeds {
    result.has_edges() and result.has_margins() and result.is_in_order() and result.has_lanes()
  }

  claim if succeeds { result.has_spacings() and result.has_canvas(old @page.width) }

  claim if fails error {
    is_refusal(error, items) and not document_fits(items, (old @page).room())
  }

  @leave_up_to(none)
  spec settled = self
  proof is_at_parent(self, none)
  proof page_has_none_held(self)
  flow_of(edit @flows, 0).close_gap() catch _ { fail @error(0, :too_large) }

  var sheet = Sheet { lanes: [Lane { flow: replace(edit flow_of(edit @flows, 0), Flow.new()) }] }
  proof starts_sheet(sheet, settled)
  for id, visit in @visits {
    invariant sheet.blocks.size == id and sheet.is_start_of(settled)

    proof has_lane_and_row(settled, id)
    {
      match visit.stage {
        :left_stacked(_, span, ending) =>
          sheet.add_stacked(visit, span, ending.end, @group_end(visit), proof_only(settled))
        :left_column(align, ending) => {
          content = flow_of(@flows, visit.lane)
          row = row_of(@rows, visit.parent)
          sheet.add_column(visit, align, ending.end, content, row, proof_only(settled))
        }
        :open_stacked(_) | :open_column(_) => panic("every block has been left")
      }
    } catch _ {
      fail @error(id, :too_large)
    }
  }

  spec whole = sheet
  Sheet { blocks, links, lanes, tallest, .. } = take sheet
  layout = Layout.new(@page.width, @measured, blocks, links, lanes, tallest, proof_only(items))
  proof {
    finish_keeps_edges(whole, settled, layout)
    finish_keeps_margins(whole, settled, layout)
    finish_keeps_spacings(whole, settled, layout)
    finish_keeps_order(whole, settled, layout)
    finish_keeps_lanes(whole, settled, layout)
    finish_is_exact(whole, settled, layout)
  }

  layout
}
