// Takes a document's blocks through sizing and the flow, in order, and collects their rectangles.

must only panic explicitly

part proofs/edges, proofs/walk

import ./exact/cursor { Exit }
import ./exact/document {
  Open, Item, State, Spot, after, document_fits, end_of, exit_of, is_nested, opened, parent_of,
  spot_of, top_of,
}
import ./exact/outline { is_parent }
import ./flow { Flow, Span }
import ./gap { Margin, Side, holds, named }
import ./page { Layout, Links, Placed, Rect, is_linked, is_placed, lies_at }
import ./sizing { Sizes, Space, resolve }
import ./style { Style }
import ./units { BlockId, Length, Offset, TooLarge, max_length, to_length, to_offset }

pub type Problem = too_large | negative_height(Int)

// Says which block couldn't be laid out, and why.
pub data LayoutError { block: BlockId, name: Text, problem: Problem }

LayoutError is Shown {
  fn text(self) -> Text {
    reason = match @problem {
      :too_large => "a size or a position is beyond {max_length}"
      :negative_height(height) => "its height was measured as {height}"
    }

    "can't lay out block {@block} ({@name}): {reason}"
  }
}

// A block that has been entered. Its span, and the id that follows its last descendant, are known
// once it has been left.
type Visit {
  name: Text,
  parent: BlockId?,
  sizes: Sizes,
  content_x: Offset,
  gap_above: Size,
  exit: (Span, BlockId)? = none,
}

// `open` has the blocks that haven't been left, with the innermost last.
pub type Walk {
  pub readonly page: Space,
  flow: Flow,
  visits: List<Visit> = [],
  open: List<BlockId> = [],

  // The document so far, for claims.
  pub readonly items: ProofOnly<List<Item>> = proof_only([]),
}
  claim every method except [visit] { @page == old @page }

internal fn Walk.new(page: Space) -> Walk {
  claim result.is_ready() and result.items.is_empty() and result.page == page

  Walk { page, flow: Flow.new() }
}

fn Walk.visit(self, id: BlockId) -> edit Visit {
  @visits.get(id) else panic("an id is that of a block that was entered")
}

fn Walk.error(self, block: BlockId, problem: Problem) -> LayoutError {
  LayoutError { block, name: @visit(block).name, problem }
}

// Starts the next block in the document, and returns the width of its content.
internal fn Walk.enter(edit self, name: Str, style: Style, parent: BlockId?) -> Length
    fails LayoutError {
  spec item = Item { depth: depth_under(old @items, parent), name, style, leaf: none }
  spec state = after(old @items, (old @page).room()).leave_to(item.depth)

  proved require @is_ready() and is_parent(@items, @items.size, item.depth, parent)
  claim never panics
  claim if succeeds { @items == old @items + [item] }
  claim if succeeds { @is_ready() and result == state.next(style).shape.width }
  claim if fails error {
    is_refusal(error, old @items + [item]) and not state.enter(style).fits
  }

  @leave_up_to(parent)
  spec before = self

  id = @visits.size
  space = parent.map(outer => @visit(outer).sizes.inner_space()) else @page
  parent_x = parent.map(outer => @visit(outer).content_x) else 0
  prove space.room() == @state().room() and parent_x == (@state().open.last()?.x else 0)

  visit = {
    sizes = resolve(style, space)
    content_x = to_offset(parent_x + sizes.margin.left + sizes.border.left + sizes.padding.left)
    Visit { name, parent, sizes, content_x, gap_above: @flow.enter(id, sizes) }
  } catch _ {
    fail LayoutError { block: id, name, problem: :too_large }
  }

  width = visit.sizes.width
  @visits.push(visit)
  @open.push(id)
  @items = proof_only(@items + [item])
  proof {
    enter_keeps_edges(before, self)
    adding_keeps_margins(
      before,
      self,
      id,
      :top,
      @visits[id].sizes.margin.top,
      before.flow.bands.size,
    )
    enter_keeps_valid(before, self, item)
  }

  width
}

// Gives a leaf the height that the caller measured.
internal fn Walk.add_content(edit self, leaf: BlockId, measured: Int) fails LayoutError {
  spec items = with_height(old @items, measured)

  proved require @is_ready() and leaf == @items.size - 1 and @items[leaf].leaf is none
  claim never panics
  claim if succeeds { @items == items }
  claim if succeeds { @is_ready() }
  claim if fails error {
    error.block == leaf
      and error.name == items[leaf].name
      and if measured < 0 {
        error.problem == :negative_height(measured)
      } else {
        error.problem is :too_large and not after(items, @page.room()).fits
      }
  }

  if measured < 0 { fail @error(leaf, :negative_height(measured)) }
  height = Length.of(measured) else fail @error(leaf, :too_large)
  @flow.add_content(leaf, height) catch _ { fail @error(leaf, :too_large) }
  @items = proof_only(items)
  proof {
    content_keeps_edges(old self, self, height)
    moving_keeps_margins(old self, self)
  }
}

// Leaves every block that's open inside `outer`, or every block at all if that's none.
fn Walk.leave_up_to(edit self, outer: BlockId?) {
  spec depth = depth_under(old @items, outer)

  proved require @is_valid() and @is_open(outer)
  claim never panics
  claim @items == old @items
  claim if succeeds { @is_valid() and @open.size == depth and @is_open(outer) }
  claim if fails error {
    is_refusal(error, @items) and not after(@items, @page.room()).leave_to(depth).fits
  }

  while @open.last() != outer and @open.pop() is some(id) {
    invariant @is_valid() and @is_open(outer)

    proof stays_too_large(after(@items, @page.room()), @open.size, depth)

    spec before = Walk { ..self, open: @open + [id] }
    Visit { sizes, gap_above, .. } = @visit(id)
    span = @flow.leave(id, sizes, gap_above) catch _ { fail @error(id, :too_large) }
    @visit(id).exit = (span, @visits.size)
    proof {
      leave_keeps_edges(before, self, id)
      adding_keeps_margins(before, self, id, :bottom, sizes.margin.bottom, @flow.bands.size)
    }
  }
}

internal fn Walk.finish(take self) -> Layout fails LayoutError {
  spec items = old @items

  proved require @is_ready() and not items.is_empty()
  claim never panics
  claim if succeeds { result.document() == items and result.is_exact(old @page) }
  claim if succeeds {
    result.has_edges() and result.has_margins() and result.is_in_order()
  }

  claim if fails error {
    is_refusal(error, items) and not document_fits(items, (old @page).room())
  }

  @leave_up_to(none)
  spec settled = self
  @flow.close_gap() catch _ { fail @error(0, :too_large) }

  proof { all_stay_in_flow(settled, @flow, [], 0) }

  var blocks = List<Placed>(), links = List<Links>()
  for id, visit in @visits {
    invariant blocks.size == id and links.size == id
    invariant every done in 0..id { is_placed(blocks[done], links[done], items, done, @page) }

    // This is what ties each rectangle to the bands that explain it.
    invariant every done in 0..id { is_finished(@visits[done], blocks[done], links[done], @flow) }

    (span, end) = visit.exit else panic("every block has been left")
    proof {
      is_settled(settled, id)
      starts_with_parent(settled, id)
    }

    // A block whose top margin merged with its parent's starts where the parent does. If it's
    // empty, the flow had left it before that was known.
    (top, top_edge) = if visit.parent is some(parent)
        and @visit(parent).gap_above == visit.gap_above {
      if parent >= min(blocks.size, links.size) { panic("a parent comes before its children") }
      (blocks[parent].frame.y, links[parent].top)
    } else {
      prove span.top == spot_of(items, id, @page.room()).top
      (to_offset(span.top) catch _ { fail @error(id, :too_large) }, span.top_edge)
    }

    prove top == top_of(items, id, @page.room())
    bottom_edge = if span.bottom_edge == span.top_edge { top_edge } else { span.bottom_edge }

    blocks.push(place(visit, top, span.content_height) catch _ { fail @error(id, :too_large) })
    links.push(Links { top: top_edge, bottom: bottom_edge, end })
  }

  spec (closed, all_links) = (self, links)
  layout = Layout.new(blocks, links, take @flow, proof_only(items))
  proof {
    finish_keeps_margins(closed, layout, all_links)
    finish_keeps_order(settled, closed.flow, layout, all_links)
  }

  layout
}

fn place(visit: Visit, top: Offset, content_height: Length) -> Placed fails TooLarge {
  spec spot = Spot { shape: visit.sizes.shape(), x: visit.content_x, top, height: content_height }

  claim succeeds == spot.fits()
  claim if succeeds {
    lies_at(result, spot) and result.name == visit.name and result.parent == visit.parent
  }

  Sizes { margin, border, padding, width, .. } = visit.sizes
  content = Rect {
    x: visit.content_x,
    y: to_offset(top + visit.sizes.top_inset()),
    width,
    height: content_height,
  }

  frame = Rect {
    x: to_offset(content.x - padding.left - border.left),
    y: top,
    width: to_length(border.left + padding.left + width + padding.right + border.right),
    height: to_length(visit.sizes.top_inset() + content_height + visit.sizes.bottom_inset()),
  }

  Placed { name: visit.name, parent: visit.parent, frame, content, margin, border, padding }
}
