// What a caller can say about a block. Every field has a default, and `Style {}` is a block that
// fills its parent's width and is as tall as its content.

import ./units { Length, Offset }

// `12.5` means 12.5%. A margin's percentage may be negative, and no other may.
pub type SignedPercent = Decimal(4)
pub type Percent = SignedPercent where it >= 0

// A width or a height, or a limit on one, where `auto` means that there's no limit.
//
// A percentage is of the width or height of the parent's content. If the parent's height depends on
// that content, a percentage of it counts as `auto`.
pub type Extent = auto | fixed(Length) | percent(Percent)

// A percentage is of the width of the parent's content, even for a top or bottom margin. `auto`
// takes up spare width on the left or right, and is 0 on the top or bottom.
pub type MarginSize = auto | fixed(Offset) | percent(SignedPercent)

// A percentage is of the width of the parent's content, on every side.
pub type PaddingSize = fixed(Length) | percent(Percent)

// Whether a width, a height and their limits measure just the content, or the padding and border
// too.
pub type BoxSizing = content_box | border_box

// Where a column sets its content, if there's room to spare.
pub type Align = top | middle | bottom

pub data Margins {
  top: MarginSize = :fixed(0),
  right: MarginSize = :fixed(0),
  bottom: MarginSize = :fixed(0),
  left: MarginSize = :fixed(0),
}

pub data Padding {
  top: PaddingSize = :fixed(0),
  right: PaddingSize = :fixed(0),
  bottom: PaddingSize = :fixed(0),
  left: PaddingSize = :fixed(0),
}

// A thickness for each side.
pub data Sides { top: Length = 0, right: Length = 0, bottom: Length = 0, left: Length = 0 }

pub data Style {
  margin: Margins = Margins {},
  border: Sides = Sides {},
  padding: Padding = Padding {},
  width: Extent = :auto,
  min_width: Extent = :auto,
  max_width: Extent = :auto,
  height: Extent = :auto,
  min_height: Extent = :auto,
  max_height: Extent = :auto,
  box_sizing: BoxSizing = :content_box,

  // A margin that a group or a column puts between the blocks that it directly holds.
  spacing: Length = 0,
}

pub fn Margins.vertical(top: Offset, bottom: Offset) -> Margins {
  Margins { top: :fixed(top), bottom: :fixed(bottom) }
}

pub fn Padding.all(size: Length) -> Padding {
  Padding { top: :fixed(size), right: :fixed(size), bottom: :fixed(size), left: :fixed(size) }
}

pub fn Sides.all(size: Length) -> Sides {
  Sides { top: size, right: size, bottom: size, left: size }
}
