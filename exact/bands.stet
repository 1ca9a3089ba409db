// What claims say about a flow and its bands. This is a part of flow.stet.

part of flow

// Whether the bands lead from `top` to `bottom`, and add up to that distance.
pub spec fn is_path(bands: [Band], top: Int, bottom: Int) -> Bool {
  (every i, band in bands {
    band.top == if i == 0 { top } else { bands[i - 1].bottom }
  })
    and (bands.last()?.bottom else top) == bottom
    and bands.sum(band => band.size()) == bottom - top
}

// The flow as claims describe it. Each step below claims to move as a Cursor does, and to fail only
// if that takes it beyond the limit on lengths.
pub spec fn Flow.cursor(self) -> Cursor {
  claim result.y() == @y and result.fits()

  Cursor {
    stops: @bands.map(band => Int(band.bottom)),
    highest: highest(@open_gap.margins),
    lowest: lowest(@open_gap.margins),
  }
}

// The margins of the gap whose band has this position, or will have once it's closed.
pub spec fn Flow.margins_at(self, at: Int) -> [Margin] {
  if at == @bands.size { return @open_gap.margins }
  if @bands.get(at)?.cause is :margins(gap) { gap.margins } else { [] }
}

pub spec fn Flow.is_gap(self, at: Int) -> Bool {
  at == @bands.size or @bands.get(at)?.cause is :margins(_)
}

// Whether an edge is at `y`.
pub spec fn Flow.has_edge(self, edge: Edge, y: Int) -> Bool {
  opaque
  margins = @margins_at(edge.gap)
  @is_gap(edge.gap)
    and edge.passed <= margins.size
    and y == reached(@bands, edge.gap) + merged_size(margins[..edge.passed])
}

// Whether this flow carries on from an earlier one, with no new margins but these, in that gap.
pub spec fn Flow.extends(self, earlier: Flow, added: [Margin], gap: Int) -> Bool {
  earlier.bands.is_prefix_of(@bands)
    and @is_gap(earlier.bands.size)
    and every at in 0..=@bands.size {
      @margins_at(at) == earlier.margins_at(at) + if at == gap { added } else { [] }
    }
}

// Whether a block's edges are where its span says. One that isn't empty is below all of its gap.
pub spec fn Flow.has_span(self, span: Span, sizes: Sizes, gap_above: Size) -> Bool {
  height = sizes.top_inset() + span.content_height + sizes.bottom_inset()
  @has_edge(span.top_edge, span.top)
    and @has_edge(span.bottom_edge, span.top + height)
    and span.top_edge.gap == gap_above
    and if span.top_edge == span.bottom_edge {
      height == 0
    } else {
      gap_above < span.bottom_edge.gap <= @bands.size and span.top == @bands[gap_above].bottom
    }
}
