// The moves that explain a page from top to bottom, and where blocks' edges lie among them.

must only panic explicitly

import ./exact/cursor { Mark }
import ./gap { Gap, Margin, Side, merged_size }
import ./units { BlockId, Offset }

// What takes up a stretch of the page. `spare` is the part of a block's height that its content
// doesn't fill, and is negative if the content overflows. `cut_off` takes back the part of the gap
// under a block's content that the block's height leaves no room for.
//
// An empty block can lie inside a gap. `rest_of_gap` is the part below such a block, and its number
// says how many of the gap's margins are above the block. Only `between` returns one.
pub type Cause =
  | margins(Gap)
  | rest_of_gap(Gap, Size)
  | border(BlockId, Side)
  | padding(BlockId, Side)
  | content(BlockId)
  | cut_off(BlockId)
  | spare(BlockId)

// One move down the page. If it's a move back up, `bottom` is less than `top`.
pub type Band { pub readonly top: Offset, pub readonly bottom: Offset, pub readonly cause: Cause }
  claim if @cause is :margins(gap) { @bottom - @top == merged_size(gap.margins) }
  claim if @cause is :rest_of_gap(gap, passed) {
    passed <= gap.margins.size
      and @bottom - @top == merged_size(gap.margins) - merged_size(gap.margins[..passed])
  }

Band is Equal

// A whole move, which is as tall as its margins make it if it's a gap.
internal fn Band.new(top: Offset, bottom: Offset, take cause: Cause) -> Band {
  proved require cause is not :rest_of_gap(_, _)
  proved require if cause is :margins(gap) { bottom - top == merged_size(gap.margins) }

  Band { top, bottom, cause }
}

pub fn Band.size(self) -> Int { @bottom - @top }

internal fn Band.gap(self) -> read Gap {
  :margins(gap) = @cause else panic("every margin is in a gap that was closed")
  gap
}

// Whether this is a gap, or the rest of one, that has no margins to name.
internal fn Band.has_nothing_to_name(self) -> Bool {
  claim if result { @top == @bottom }

  match @cause {
    :margins(gap) => gap.margins.is_empty()
    :rest_of_gap(gap, passed) => passed == gap.margins.size
    :border(_, _) | :padding(_, _) | :content(_) | :cut_off(_) | :spare(_) => false
  }
}

// The part of a gap's band that's above a block's edge, which comes after `passed` margins.
internal fn Band.above(self, passed: Size) -> Band {
  gap = @gap().first(passed)
  Band { top: @top, bottom: @end_of(gap), cause: :margins(gap) }
}

// The part that's below such an edge.
internal fn Band.below(take self, passed: Size) -> Band {
  if passed == 0 { return self }
  Band { top: @end_of(@gap().first(passed)), bottom: @bottom, cause: :rest_of_gap(@gap(), passed) }
}

fn Band.end_of(self, part: Gap) -> Offset {
  Offset.of(@top + part.size()) else panic("a gap is only divided where a block lies")
}

// Where a block's top or bottom edge lies: in the gap whose band has this position, after that many
// of its margins. Only an empty block can have margins of one gap on both sides of an edge.
pub data Edge { gap: Size, passed: Size }

pub spec fn Edge.mark(self) -> Mark { Mark { stops: @gap, merged: @passed } }

internal spec fn Band.margins(self) -> [Margin] {
  if @cause is :margins(gap) { gap.margins } else { [] }
}

// Whether the bands lead from `top` to `bottom`, and add up to that distance.
pub spec fn is_path(bands: [Band], top: Int, bottom: Int) -> Bool {
  (every i, band in bands {
    band.top == if i == 0 { top } else { bands[i - 1].bottom }
  })
    and (bands.last()?.bottom else top) == bottom
    and bands.sum(band => band.size()) == bottom - top
}
