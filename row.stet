// Keeps what a row needs to know about its columns, as they're laid out one after another.

must only panic explicitly

import ./flow { Flow, grown_height }
import ./sizing { Sizes }
import ./units { BlockId, to_length }
import ./widths { Slot }

pub data Row {
  slots: List<Slot>,

  // The first of the tallest columns so far, and its height with its margins, before it grows.
  tallest: (BlockId, Int)? = none,

  // Whether all those columns would be empty blocks, if the row had no height.
  is_hollow: Bool = true,

  // The band that stands for the columns in the flow around the row. An empty row never gets one.
  band: Size? = none,
}

// Notes a column, once all that it holds is in `content`.
pub fn Row.add_column(edit self, column: BlockId, sizes: Sizes, content: Flow) {
  height = sizes.above_and_below() + sizes.height.choose(content.reach())
  if @tallest.map(((_, most)) => height > most) else true { @tallest = (column, height) }

  has_inset = sizes.top_inset() > 0 or sizes.bottom_inset() > 0
  if has_inset or not content.bands.is_empty() or grown_height(sizes, content, 0) > 0 {
    @is_hollow = false
  }
}

// Passes all the columns at once, as if they were a leaf's content.
pub fn Row.pass_columns(edit self, edit flow: Flow, row: BlockId, sizes: Sizes) {
  height = to_length(sizes.height.choose(@tallest?.1 else 0))
  if @is_hollow and height == 0 and sizes.top_inset() == 0 and sizes.bottom_inset() == 0 { return }
  @band = flow.add_columns(row, height)
}
