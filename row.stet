// Keeps what a row needs to know about its columns, as they're laid out one after another.

must only panic explicitly

import ./exact/column { Tally }
import ./exact/shape { is_in_range }
import ./flow { Flow, grown_height }
import ./sizing { Sizes }
import ./span { Span }
import ./units { BlockId, TooLarge, to_length }
import ./widths { Slot }

pub data Row {
  slots: List<Slot>,

  // The first of the tallest columns so far, and its height with its margins, before it grows.
  tallest: (BlockId, Int)? = none,

  // Whether all the columns so far would be empty, if the row had no height to make them grow.
  are_columns_empty: Bool = true,

  // The band that stands for the columns in the flow around the row. An empty row never gets one.
  band: Size? = none,
}

// Notes a column, once all that it holds is in `content`.
pub fn Row.add_column(edit self, column: BlockId, sizes: Sizes, content: Flow) {
  claim @tally() == (old self).tally().add(sizes.shape(), content.cursor())
  claim @slots == old @slots and @band == old @band
  claim if @are_columns_empty {
    old @are_columns_empty
      and content.bands.is_empty()
      and sizes.top_inset() + sizes.bottom_inset() == 0
  }

  height = sizes.above_and_below() + sizes.height.choose(content.reach())
  if @tallest.map(((_, most)) => height > most) else true { @tallest = (column, height) }

  has_inset = sizes.top_inset() > 0 or sizes.bottom_inset() > 0
  if has_inset or not content.bands.is_empty() or grown_height(sizes, content, 0) > 0 {
    @are_columns_empty = false
  }
}

// Passes all the columns at once, as if they were a leaf's content, and then the row's bottom
// edges.
internal fn Row.leave(
  edit self,
  edit flow: Flow,
  id: BlockId,
  sizes: Sizes,
  gap_above: Size,
) -> Span fails TooLarge {
  spec tally = (old self).tally()
  spec inside = tally.pass(sizes.shape(), (old flow).cursor())
  spec exit = inside.leave(sizes.shape(), gap_above)

  proved require flow.is_gap(gap_above)
    and flow.has_just_entered(sizes, gap_above)
    and @band is none
  claim never panics
  claim succeeds == (is_in_range(tally.height(sizes.shape())) and inside.fits() and exit.fits())
  claim self == Row { ..old self, band: @band }
  claim if succeeds {
    flow.cursor() == exit.cursor and result.top == exit.top and result.content_height == exit.height
  }

  claim if succeeds {
    result.spaced_top == exit.spaced_top and flow.carries_held_in(old flow, gap_above)
  }

  claim if succeeds { flow.has_left(old flow, id, sizes, gap_above, result) }
  claim if succeeds { @is_in(flow, sizes, result) }

  height = to_length(sizes.height.choose(@tallest?.1 else 0))
  is_empty = @are_columns_empty and sizes.top_inset() + height + sizes.bottom_inset() == 0
  if not is_empty { @band = flow.add_columns(id, height) }
  prove flow.cursor() == inside
  flow.leave(id, sizes, gap_above)
}

pub spec fn Row.tally(self) -> Tally {
  Tally { tallest: @tallest?.1, are_columns_empty: @are_columns_empty }
}

// Whether a row that has been left is empty, or else has a band just where its content is.
pub spec fn Row.is_in(self, flow: Flow, sizes: Sizes, span: Span) -> Bool {
  at = @band else return @are_columns_empty and span.top_edge == span.bottom_edge
  top = span.top + sizes.top_inset()
  span.top_edge != span.bottom_edge and flow.has_row_at(at, top, top + span.content_height)
}
