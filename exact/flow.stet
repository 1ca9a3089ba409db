// What claims say about a flow, and about its passage through a column. This is a part of
// flow.stet.

part of flow

// The flow as claims describe it. Each step in flow.stet claims to move as a Cursor does, and to
// fail only if that takes it beyond the limit on lengths.
pub spec fn Flow.cursor(self) -> Cursor {
  claim result.y() == @y and result.fits()

  Cursor {
    start: @start,
    stops: @bands.map(band => Int(band.bottom)),
    gaps: @bands.map(band => sizes_in(band.margins())),
    margins: sizes_in(@open_gap.margins),
    highest: highest(@open_gap.margins),
    lowest: lowest(@open_gap.margins),
    held: @held?.spacing.size else 0,
    held_at: @held?.passed else 0,
  }
}

pub spec fn Flow.mark(self) -> Mark { Mark { stops: @bands.size, merged: @open_gap.margins.size } }

// The margins of the open gap, with this spacing in its place among them.
pub spec fn Flow.margins_with(self, held: Held?) -> [Margin] {
  Held { spacing, passed } = held else return @open_gap.margins
  inserted(@open_gap.margins, passed, spacing)
}

// The margins that the open gap would have if it closed now.
pub spec fn Flow.spaced_margins(self) -> [Margin] { @margins_with(@held) }

// The spacing that an earlier flow held, if its gap has closed since, and so it has joined that.
pub spec fn Flow.joined_since(self, earlier: Flow) -> Held? {
  if @bands.size == earlier.bands.size { none } else { earlier.held }
}

// The same, if it has left a block whose top margin is in this gap. The block's own is dropped.
pub spec fn Flow.joined_on_leaving(self, earlier: Flow, gap_above: Int) -> Held? {
  if gap_above == earlier.bands.size { @joined_since(earlier) } else { none }
}

// Whether an earlier flow's spacing is still held, or else its gap has closed and none is held.
pub spec fn Flow.carries_held(self, earlier: Flow) -> Bool {
  @carries_held_in(earlier, earlier.bands.size)
}

// Whether an earlier flow's spacing is still held if this gap is open, and otherwise none is.
pub spec fn Flow.carries_held_in(self, earlier: Flow, gap: Int) -> Bool {
  if @bands.size == gap { @held == earlier.held } else { @held is none }
}

// The margins of the gap whose band has this position, or will have once it's closed.
pub spec fn Flow.margins_at(self, at: Int) -> [Margin] {
  if at == @bands.size { return @open_gap.margins }
  if @bands.get(at)?.cause is :margins(gap) { gap.margins } else { [] }
}

pub spec fn Flow.is_gap(self, at: Int) -> Bool {
  at == @bands.size or @bands.get(at)?.cause is :margins(_)
}

// Where the band at this position starts.
pub spec fn Flow.y_at(self, at: Int) -> Int { reached(@start, @bands, at) }

// Whether an edge is at `y`.
pub spec fn Flow.has_edge(self, edge: Edge, y: Int) -> Bool {
  opaque
  margins = @margins_at(edge.gap)
  @is_gap(edge.gap)
    and edge.passed <= margins.size
    and y == @y_at(edge.gap) + merged_size(margins[..edge.passed])
}

// Whether the edge that's one margin after this one is at `y`.
pub spec fn Flow.has_edge_after(self, edge: Edge, y: Int) -> Bool {
  opaque
  margins = @margins_at(edge.gap)
  @is_gap(edge.gap)
    and edge.passed < margins.size
    and y == @y_at(edge.gap) + merged_size(margins[..edge.passed + 1])
}

// Whether a gap has closed, and has at least this many margins.
pub spec fn Flow.has_room_for(self, gap: Int, passed: Int) -> Bool {
  gap < @bands.size and @is_gap(gap) and 0 <= passed <= @margins_at(gap).size
}

// The last position in a gap that's in range, after no more than this many of its margins.
pub spec fn Flow.ledge_at(self, gap: Int, passed: Int) -> Int {
  last_in_range(@y_at(gap), sizes_in(@margins_at(gap).first_items(max(passed, 0))))
}

// Whether the spacing that's held would leave an edge where it is.
pub spec fn Flow.keeps(self, edge: Edge) -> Bool {
  if @held is some(held) and edge.gap == @bands.size { edge.passed <= held.passed }
}

// Whether a group's spacing is held above an edge in the open gap, and would move it to `y`.
pub spec fn Flow.has_held_above(self, edge: Edge, group: BlockId, y: Int) -> Bool {
  opaque
  Held { spacing, passed } = @held else return false
  (spacing.block == group and edge.gap == @bands.size)
    and passed <= edge.passed <= @open_gap.margins.size
    and y == @y + merged_size(inserted(@open_gap.margins[..edge.passed], passed, spacing))
}

// Whether this flow carries on from an earlier one, with no new margins but `spacing`, in the gap
// that was open, and then `added`, in that gap.
pub spec fn Flow.extends(self, earlier: Flow, spacing: Held?, added: [Margin], gap: Int) -> Bool {
  @start == earlier.start
    and earlier.bands.is_prefix_of(@bands)
    and @is_gap(earlier.bands.size)
    and every at in 0..=@bands.size {
      @margins_at(at)
        == (if at == earlier.bands.size {
          earlier.margins_with(spacing)
        } else {
          earlier.margins_at(at)
        }) + if at == gap { added } else { [] }
    }
}

// Whether a block's edges are where its span says. One that isn't empty is below all of its gap.
// An empty one is somewhere in its gap, where a spacing may yet move it.
pub spec fn Flow.has_span(self, span: Span, sizes: Sizes, gap_above: Int) -> Bool {
  height = sizes.top_inset() + span.content_height + sizes.bottom_inset()
  span.top_edge.gap == gap_above
    and if span.top_edge == span.bottom_edge {
      height == 0 and @is_gap(gap_above) and span.top_edge.passed <= @margins_at(gap_above).size
    } else {
      (@has_edge(span.top_edge, span.top) and @has_edge(span.bottom_edge, span.top + height))
        and (gap_above < span.bottom_edge.gap <= @bands.size
          and span.top == @bands[gap_above].bottom)
        and (span.bottom_edge.passed == 0 and span.spaced_top is none)
    }
}

// Whether nothing has been passed since the top edges of a block whose top margin is in this gap.
pub spec fn Flow.has_just_entered(self, sizes: Sizes, gap_above: Int) -> Bool {
  if sizes.top_inset() == 0 { return gap_above == @bands.size }
  gap_above < @bands.size
    and (@open_gap.margins.is_empty() and @held is none)
    and @y == @bands[gap_above].bottom + sizes.top_inset()
}

// Whether the band at this position lies between two gaps, and can stand for a row's columns.
pub spec fn Flow.has_row_at(self, at: Int, top: Int, bottom: Int) -> Bool {
  0 < at < @bands.size
    and (@is_gap(at - 1) and not @is_gap(at) and @is_gap(at + 1))
    and (@y_at(at) == top and @y_at(at + 1) == bottom)
}

// Whether this flow is an earlier one that has left a block, and says where that lies.
pub spec fn Flow.has_left(
  self,
  earlier: Flow,
  block: BlockId,
  sizes: Sizes,
  gap_above: Int,
  span: Span,
) -> Bool {
  own = named(block, :bottom, sizes.margin.bottom)
  @extends(earlier, @joined_on_leaving(earlier, gap_above), own, @bands.size)
    and @has_span(span, sizes, gap_above)
    and span.bottom_edge.gap == @bands.size
    and (sizes.bottom_inset() == 0 or earlier.bands.size < @bands.size)
    and if span.top_edge == span.bottom_edge { earlier.ends_at(span) }
}

// Whether an empty block lies after all that this flow has passed.
pub spec fn Flow.ends_at(self, span: Span) -> Bool {
  (span.top_edge.mark() == @mark() and span.top == @y + merged_size(@open_gap.margins))
    and (span.spaced_top is none) == (@held is none)
    and if span.spaced_top is some(top) { top == @y + merged_size(@spaced_margins()) }
}

// Whether this flow has all of another's gaps, after `skipped` bands and moved down by `distance`.
pub spec fn Flow.has_copy(self, other: Flow, skipped: Int, distance: Int) -> Bool {
  0 <= skipped and skipped + other.bands.size <= @bands.size and every at in 0..=other.bands.size {
    @is_gap(skipped + at) == other.is_gap(at)
      and @margins_at(skipped + at) == other.margins_at(at)
      and @y_at(skipped + at) == other.y_at(at) + distance
  }
}

// Whether a column's own margins are each alone in a gap, with none but its content's between them.
pub spec fn Flow.has_column_margins(
  self,
  column: BlockId,
  sizes: Sizes,
  content: Flow,
  skipped: Int,
  bottom_gap: Int,
) -> Bool {
  last = skipped + content.bands.size
  0 < skipped <= last < bottom_gap < @bands.size and every at in 0..=@bands.size {
    skipped <= at <= last
      or @margins_at(at)
        == if at == 0 {
          named(column, :top, sizes.margin.top)
        } else if at == bottom_gap {
          named(column, :bottom, sizes.margin.bottom)
        } else {
          []
        }
  }
}

// Whether a flow starts and ends with a gap, and has nothing after that.
pub spec fn Flow.has_ends(self) -> Bool {
  @bands.size > 0
    and @has_edge(Edge { gap: 0, passed: 0 }, @start)
    and @has_edge(Edge { gap: @bands.size - 1, passed: 0 }, @y)
}

pub spec fn Bay.stand(self, content: Flow) -> Stand {
  Stand {
    shape: @sizes.shape(),
    align: @align,
    content: content.cursor(),
    row_top: @row_top,
    row_height: @row_height,
  }
}

// Whether a passage leads through this column, with its content where exact/column.stet says.
pub spec fn Passage.is_through(self, bay: Bay, content: Flow) -> Bool {
  stand = bay.stand(content)
  sizes = bay.sizes
  (@top == stand.top() and @height == stand.height() and @origin == stand.origin())
    and (@flow.start == bay.row_top and @flow.y == bay.row_top + bay.row_height)
    and @flow.has_ends()
    and @flow.has_edge(@top_edge, @top)
    and @flow.has_edge(@bottom_edge, @top + sizes.top_inset() + @height + sizes.bottom_inset())
    and @flow.has_copy(content, @skipped, @origin)
    and @top_edge.gap == 0
    and @flow.has_column_margins(bay.column, sizes, content, @skipped, @bottom_edge.gap)
}
