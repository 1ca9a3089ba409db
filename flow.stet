// Moves down the page one edge at a time, and decides which margins touch.
//
// Margins collect in an open gap until something comes between them and the next one: a border,
// padding, content, or a bottom edge that isn't where the content ends. That closes the gap. Every
// move is recorded as a band, and positions come from those bands, so the explanation can't differ
// from the layout.
//
// An empty block closes no gap, and every other block does. So a group's spacing is held back below
// a block that isn't empty, and only joins the gap if that closes before the group ends.

must only panic explicitly

part exact/flow, passage

import ./band { Band, Cause, Edge }
import ./exact/column { Stand }
import ./exact/cursor { Cursor, Mark }
import ./exact/ledge { last_in_range }
import ./exact/shape { is_in_range }
import ./gap { Gap, Margin, Side, highest, inserted, lowest, merged_size, named, sizes_in }
import ./sizing { Sizes }
import ./span { Span }
import ./style { Align }
import ./units { BlockId, Length, Offset, Reach, TooLarge, to_length, to_offset }

// A group's spacing, which belongs in the open gap after `passed` of its margins.
pub data Held { spacing: Margin, passed: Size }

pub type Flow {
  pub readonly start: Offset,
  pub readonly bands: List<Band>,
  pub readonly y: Offset,
  pub readonly open_gap: Gap,
  pub readonly held: Held? = none,
}
  // The bands account for every move since the start.
  claim every i in 0..@bands.size { @bands[i].top == reached(@start, @bands, i) }
  claim @y == reached(@start, @bands, @bands.size)

  // Its gaps are whole.
  claim every band in @bands { band.cause is not :rest_of_gap(_, _) }

  claim if @held is some(held) {
    held.spacing.side is :spacing
      and held.spacing.size > 0
      and held.passed <= @open_gap.margins.size
  }

  // A gap that has closed never gets another margin.
  claim every method { @start == old @start and (old @bands).is_prefix_of(@bands) }

// Where the first `count` bands end.
spec fn reached(start: Int, bands: [Band], count: Int) -> Int {
  if 0 < count <= bands.size { bands[count - 1].bottom } else { start }
}

pub fn Flow.new(start: Offset = 0) -> Flow {
  Flow { start, bands: [], y: start, open_gap: Gap.new() }
}

// How far the flow reaches, with the margins that are still merging.
pub fn Flow.reach(self) -> Reach { @y + @open_gap.size() }

// The edge after all that has been passed.
pub fn Flow.here(self) -> Edge { Edge { gap: @bands.size, passed: @open_gap.margins.size } }

// Holds back a group's spacing, below one of its blocks.
internal fn Flow.hold_spacing(edit self, group: BlockId, size: Length) {
  claim @cursor() == (old self).cursor().hold(size)

  spacing = Margin { block: group, side: :spacing, size }
  if size > 0 { @held = Held { spacing, passed: @open_gap.margins.size } }
}

// Passes a block's top margin, border and padding. Returns the edge just before that margin.
pub fn Flow.enter(edit self, block: BlockId, sizes: Sizes) -> Edge fails TooLarge {
  spec own = named(block, :top, sizes.margin.top)
  spec next = (old self).cursor().enter(sizes.shape())

  claim succeeds == next.fits()
  claim if succeeds { @cursor() == next and result.mark() == (old self).mark() }
  claim if succeeds {
    @extends(old self, @joined_since(old self), own, result.gap)
      and @carries_held(old self)
      and @has_just_entered(sizes, result.gap)
  }

  // A border or padding keeps the margins so far from any that follow. Without one, they go on
  // merging.
  claim if succeeds and (sizes.border.top > 0 or sizes.padding.top > 0) {
    @open_gap.margins.is_empty()
      and result.gap < @bands.size
      and @bands[result.gap].cause is :margins(gap)
      and gap.margins == (old self).spaced_margins() + own
  }

  claim if sizes.border.top == 0 and sizes.padding.top == 0 {
    succeeds and @open_gap.margins == old @open_gap.margins + own and @bands == old @bands
  }

  start = @here()
  @open_gap.add(Margin { block, side: :top, size: sizes.margin.top })
  if sizes.top_inset() > 0 {
    @close_gap()
    @pass_top_inset(block, sizes)
  }

  start
}

// Passes a leaf's content. Margins merge through content that has no height.
pub fn Flow.add_content(edit self, block: BlockId, height: Length) fails TooLarge {
  spec closed_at = old @bands.size
  spec next = (old self).cursor().add_content(height)

  claim succeeds == next.fits()
  claim if succeeds {
    @cursor() == next
      and @extends(old self, @joined_since(old self), [], 0)
      and @carries_held(old self)
  }

  claim if height == 0 { identical(self, old self) }

  // Content keeps the margins above it from any that follow.
  claim if succeeds and height > 0 {
    @open_gap.margins.is_empty()
      and @bands.size == closed_at + 2
      and @bands[closed_at].cause is :margins(gap)
      and gap.margins == (old self).spaced_margins()
      and @bands[closed_at + 1].cause == :content(block)
      and @bands[closed_at + 1].size() == height
  }

  if height == 0 { return }
  @close_gap()
  @move_to(@y + height, :content(block))
}

// Passes a row's columns in one band, even if they have no height, and returns its position.
internal fn Flow.add_columns(edit self, row: BlockId, height: Length) -> Size fails TooLarge {
  spec closed = (old self).cursor().close_gap()
  spec next = closed.step(height)

  claim succeeds == next.fits()
  claim if succeeds {
    (@cursor() == next and result == old @bands.size + 1)
      and (@extends(old self, old @held, [], 0) and @held is none)
  }

  claim if succeeds { @has_row_at(result, closed.y(), closed.y() + height) }

  @close_gap()
  bottom = to_offset(@y + height)
  @bands.push(Band.new(@y, bottom, :content(row)))
  @y = bottom
  @bands.size - 1
}

// Passes a block's bottom padding, border and margin. `gap_above` is the one its top margin is in.
internal fn Flow.leave(edit self, block: BlockId, sizes: Sizes, gap_above: Size) -> Span
    fails TooLarge {
  spec own = named(block, :bottom, sizes.margin.bottom)
  spec closed_at = old @bands.size
  spec exit = (old self).cursor().leave(sizes.shape(), gap_above)

  proved require @is_gap(gap_above) and (sizes.top_inset() == 0 or gap_above < @bands.size)
  claim never panics
  claim succeeds == exit.fits()
  claim if succeeds {
    @cursor() == exit.cursor and result.top == exit.top and result.content_height == exit.height
  }

  // A border or padding keeps the block's own margin from all that came before it.
  claim if succeeds and (sizes.border.bottom > 0 or sizes.padding.bottom > 0) {
    @open_gap.margins == own
      and closed_at < @bands.size
      and @bands[closed_at].cause is :margins(gap)
      and gap.margins
        == if gap_above == closed_at { (old self).spaced_margins() } else { old @open_gap.margins }
  }

  claim if succeeds { sizes.height.allows(result.content_height) }
  claim if succeeds {
    result.spaced_top == exit.spaced_top and @carries_held_in(old self, gap_above)
  }

  claim if succeeds { @has_left(old self, block, sizes, gap_above, result) }

  is_empty_so_far = gap_above == @bands.size
  is_empty = is_empty_so_far and sizes.bottom_inset() == 0 and sizes.height.choose(0) == 0
  span = if is_empty {
    // An empty block lies inside a gap, after the margins that have merged so far.
    edge = @here()
    spaced_top = @held.map(held => Reach(@y + @open_gap.size_with(held.spacing)))
    Span { top: @reach(), content_height: 0, top_edge: edge, bottom_edge: edge, spaced_top }
  } else {
    // Once a gap has closed inside a block, a spacing that's held is its own, below its last child.
    if is_empty_so_far { @close_gap() } else { @held = none }
    above = @bands.get(gap_above) else panic("gap_above comes from enter")
    (top, top_edge) = (above.bottom, Edge { gap: gap_above, passed: above.gap().margins.size })
    content_height = @end_box(block, sizes, top)
    Span { top, content_height, top_edge, bottom_edge: Edge { gap: @bands.size, passed: 0 } }
  }

  @open_gap.add(Margin { block, side: :bottom, size: sizes.margin.bottom })
  span
}

// Moves to the bottom edge of a block that isn't empty, and returns the height of its content.
fn Flow.end_box(edit self, block: BlockId, sizes: Sizes, top: Offset) -> Length {
  spec exit = (old self).cursor().end_box(sizes.shape(), top)

  proved require @held is none
  claim succeeds == exit.fits()
  claim if succeeds { @cursor() == exit.cursor and result == exit.height }
  claim if succeeds {
    @extends(old self, none, [], 0)
      and @y == top + sizes.top_inset() + result + sizes.bottom_inset()
  }

  // An overflow or unfilled height is really there, between the end of the content and the end of
  // the room for it. So it never stands for a margin that sticks out.
  claim if succeeds {
    room_end = top + sizes.top_inset() + result
    every band in @bands[old @bands.size..] {
      if band.cause is :spare(owner) {
        owner == block
          and band.bottom == room_end
          and min(old @y, room_end) <= band.top <= max(old @y, room_end)
      }
    }
  }

  content_top = top + sizes.top_inset()

  // Padding or a border keeps the last child's margin inside, so the block has to make room for it.
  has_inset = sizes.bottom_inset() > 0
  natural = @y - content_top + if has_inset { @open_gap.size() } else { 0 }
  height = to_length(sizes.height.choose(natural))

  // Otherwise that margin merges with the block's own, if it's the content that set the height.
  if has_inset or sizes.height.preferred is not none or height != natural {
    @fill_to(content_top + height, block)
    @pass_bottom_inset(block, sizes)
  }

  height
}

// Moves from the end of a block's content to the bottom of the room for it, keeping margins inside.
fn Flow.fill_to(edit self, bottom: Int, block: BlockId) {
  content_end = @y
  @close_gap()

  // The gap only counts as far as it leads from the content toward the bottom.
  @move_to(@y.clamp(min(content_end, bottom), max(content_end, bottom)), :cut_off(block))
  @move_to(bottom, :spare(block))
}

fn Flow.pass_top_inset(edit self, block: BlockId, sizes: Sizes) {
  @move_to(@y + sizes.border.top, :border(block, :top))
  @move_to(@y + sizes.padding.top, :padding(block, :top))
}

fn Flow.pass_bottom_inset(edit self, block: BlockId, sizes: Sizes) {
  @move_to(@y + sizes.padding.bottom, :padding(block, :bottom))
  @move_to(@y + sizes.border.bottom, :border(block, :bottom))
}

// Ends the open gap. It gets a band even if it has no margins, since blocks already refer to it.
pub fn Flow.close_gap(edit self) fails TooLarge {
  spec next = (old self).cursor().close_gap()

  claim succeeds == next.fits()
  claim if succeeds {
    (@cursor() == next and @held is none)
      and (@extends(old self, old @held, [], 0) and @bands.size == old @bands.size + 1)
  }

  if @held.take() is some(held) { @open_gap.insert(held.passed, held.spacing) }
  bottom = to_offset(@reach())
  @bands.push(Band.new(@y, bottom, :margins(replace(edit @open_gap, Gap.new()))))
  @y = bottom
}

fn Flow.move_to(edit self, y: Int, take cause: Cause) {
  proved require cause is not (:margins(_) | :rest_of_gap(_, _))
  claim succeeds == is_in_range(y)
  claim if succeeds { @cursor() == (old self).cursor().move(y - old @y) }

  if y == @y { return }
  bottom = to_offset(y)
  @bands.push(Band.new(@y, bottom, cause))
  @y = bottom
}
