// Leads a flow through one column, from the top of its row's content to the bottom.
//
// What a column holds goes into a flow of its own, which starts at 0. Where that belongs on the
// page isn't known until the row has a place and a height, and then it's moved there, once.

part of flow

// A column, and the top and the height of its row's content.
pub data Bay {
  column: BlockId,
  sizes: Sizes,
  align: Align,
  row: BlockId,
  row_top: Offset,
  row_height: Length,
}

// `top` is that of the column's frame, and `height` is that of its content box. What it holds
// starts at `origin`, after `skipped` bands.
pub data Passage {
  flow: Flow,
  top: Offset,
  height: Length,
  top_edge: Edge,
  bottom_edge: Edge,
  origin: Offset,
  skipped: Size,
}

// The height of a column's content box in a row of this height. It may grow, but never shrinks.
pub fn grown_height(sizes: Sizes, content: Flow, row_height: Length) -> Int {
  sizes.height.choose(max(content.reach(), row_height - sizes.above_and_below()))
}

fn room_above(align: Align, spare: Int) -> Int {
  match align {
    :top => 0
    :middle => max(spare, 0) / 2
    :bottom => max(spare, 0)
  }
}

internal fn Bay.lead_through(self, content: Flow) -> Passage fails TooLarge {
  spec stand = @stand(content)

  proved require content.start == 0
  claim never panics
  claim if fails { not stand.fits() }
  claim if succeeds { result.is_through(self, content) }

  height = to_length(grown_height(@sizes, content, @row_height))
  var flow = Flow.new(@row_top)

  // Each gap is closed at once, so that the column's margins merge with nothing.
  flow.open_gap.add(Margin { block: @column, side: :top, size: @sizes.margin.top })
  top_edge = Edge { gap: 0, passed: flow.open_gap.margins.size }
  flow.close_gap()
  top = flow.y
  flow.pass_top_inset(@column, @sizes)
  bottom = flow.y + height
  flow.move_to(flow.y + room_above(@align, height - content.reach()), :spare(@column))

  (origin, skipped) = (flow.y, flow.bands.size)
  flow.append(content)
  flow.fill_to(bottom, @column)
  flow.pass_bottom_inset(@column, @sizes)

  bottom_edge = Edge { gap: flow.bands.size, passed: 0 }
  flow.open_gap.add(Margin { block: @column, side: :bottom, size: @sizes.margin.bottom })
  flow.fill_to(@row_top + @row_height, @row)

  // An edge lies in a gap, so this one, which has no margins, marks the end.
  flow.close_gap()
  Passage { flow, top, height, top_edge, bottom_edge, origin, skipped }
}

// The edge at the end of a passage's flow.
internal fn Flow.last_edge(self) -> Edge {
  Edge { gap: Size.of(@bands.size - 1) else panic("a passage ends with a gap"), passed: 0 }
}

// Makes all the moves that another flow made, and takes over its open gap.
fn Flow.append(edit self, other: Flow) fails TooLarge {
  proved require other.start == 0 and @open_gap.margins.is_empty()
  claim succeeds == every band in other.bands { is_in_range(old @y + band.bottom) }
  claim if succeeds {
    @has_copy(other, old @bands.size, old @y) and @bands.size == old @bands.size + other.bands.size
  }

  origin = @y
  for at, band in other.bands {
    invariant @y == origin + other.y_at(at) and @bands.size == old @bands.size + at
    invariant every done in 0..at {
      moved = @bands[old @bands.size + done]
      moved.cause == other.bands[done].cause
        and moved.top == origin + other.bands[done].top
        and moved.bottom == origin + other.bands[done].bottom
    }

    bottom = to_offset(origin + band.bottom)
    @bands.push(Band.new(@y, bottom, band.cause))
    @y = bottom
  }

  @open_gap = other.open_gap
}
