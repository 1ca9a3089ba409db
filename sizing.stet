// Turns a block's style into numbers. Everything here depends only on the space that the block's
// parent offers, and not on its content or its neighbors.

must only panic explicitly

import ./exact/shape {
  Around, Bounds, Room, Shape, Wish, content_size, extent_of, is_in_range, margin_of, padding_of,
  shape_of, share, style_fits, wish_fits, wish_of,
}
import ./style { Extent, MarginSize, PaddingSize, Sides, SignedPercent, Style }
import ./units { Length, Offset, TooLarge, to_length, to_offset }

// The room inside a page or a block. Its height is none if that depends on the content.
pub data Space { width: Length, height: Length? = none }

// A block's own margins, before any merging.
pub data UsedMargins { top: Offset, right: Offset, bottom: Offset, left: Offset }

// What a style asks of the width or the height of a block's content.
pub data Limits { preferred: Length? = none, minimum: Length = 0, maximum: Length? = none }

// The width and the height are those of the content.
pub data Sizes { margin: UsedMargins, border: Sides, padding: Sides, width: Length, height: Limits }

// What a style asks for, before a width is chosen. Automatic margins are 0.
pub data Request {
  margin: UsedMargins,
  border: Sides,
  padding: Sides,
  width: Limits,
  height: Limits,
}

// Where the limits conflict, the minimum wins.
pub spec fn Limits.allows(self, size: Int) -> Bool {
  size >= @minimum and if @maximum is some(maximum) { size <= max(maximum, @minimum) }
}

// Chooses a size for content that would otherwise take `natural`.
pub fn Limits.choose(self, natural: Int) -> Int {
  spec wanted = if @preferred is some(size) { Int(size) } else { natural }

  claim @allows(result)
  claim if wanted < @minimum {
    result == @minimum
  } else if @maximum is some(maximum) and wanted > maximum {
    result == max(maximum, @minimum)
  } else {
    result == wanted
  }

  size: Int = @preferred else natural
  max(min(size, @maximum else size), @minimum)
}

// The border and padding above the content, and those below it.
pub fn Sizes.top_inset(self) -> Int { @border.top + @padding.top }
pub fn Sizes.bottom_inset(self) -> Int { @border.bottom + @padding.bottom }

// The margins, borders and padding above and below the content.
pub fn Sizes.above_and_below(self) -> Int {
  @margin.top + @top_inset() + @bottom_inset() + @margin.bottom
}

// The space that a block offers its children.
pub fn Sizes.inner_space(self) -> Space {
  Space { width: @width, height: @height.preferred.map(size => Length(@height.choose(size))) }
}

pub fn resolve(style: Style, space: Space) -> Sizes fails TooLarge {
  // The sizes are the ones that the style asks for, and it's only refused if they're too large.
  claim succeeds == style_fits(style, space.room())
  claim if succeeds { result.shape() == shape_of(style, space.room()) }
  claim if succeeds {
    result.margin.left
        + result.border.left
        + result.padding.left
        + result.width
        + result.padding.right
        + result.border.right
        + result.margin.right
      == space.width
  }

  asked = Request.of(style, space)
  room = space.width - asked.beside()
  width = asked.width.choose(room)
  share = left_share(style, room - width)

  // Whatever was asked for, the right margin is what's left. It's negative if the block sticks out.
  asked.grant(width, asked.margin.left + share, asked.margin.right + room - width - share)
}

// The margins, borders and padding on both sides of the content.
pub fn Request.beside(self) -> Int {
  @margin.left + @border.left + @padding.left + @padding.right + @border.right + @margin.right
}

// The sizes of a block that's given this width, and these left and right margins.
pub fn Request.grant(self, width: Int, left: Int, right: Int) -> Sizes fails TooLarge {
  Sizes {
    margin: UsedMargins { ..@margin, left: to_offset(left), right: to_offset(right) },
    border: @border,
    padding: @padding,
    width: to_length(width),
    height: @height,
  }
}

pub fn Request.of(style: Style, space: Space) -> Request fails TooLarge {
  claim succeeds == wish_fits(style, space.room())
  claim if succeeds { result.wish() == wish_of(style, space.room()) }

  border = style.border
  padding = Sides {
    top: resolve_padding(style.padding.top, space.width),
    right: resolve_padding(style.padding.right, space.width),
    bottom: resolve_padding(style.padding.bottom, space.width),
    left: resolve_padding(style.padding.left, space.width),
  }

  across = to_length(border.left + padding.left + padding.right + border.right)
  down = to_length(border.top + padding.top + padding.bottom + border.bottom)
  is_inclusive = style.box_sizing is :border_box
  widths = resolve_limits(
    style.width,
    style.min_width,
    style.max_width,
    space.width,
    if is_inclusive { across } else { 0 },
  )
  heights = resolve_limits(
    style.height,
    style.min_height,
    style.max_height,
    space.height,
    if is_inclusive { down } else { 0 },
  )

  margin = UsedMargins {
    top: resolve_margin(style.margin.top, space.width),
    right: resolve_margin(style.margin.right, space.width),
    bottom: resolve_margin(style.margin.bottom, space.width),
    left: resolve_margin(style.margin.left, space.width),
  }

  Request { margin, border, padding, width: widths, height: heights }
}

// How much of the spare width goes to the left margin. A block that's too wide isn't centered,
// since its start would be off the page.
fn left_share(style: Style, spare: Int) -> Int {
  if spare <= 0 or style.margin.left is not :auto { return 0 }
  if style.margin.right is :auto { spare / 2 } else { spare }
}

// `included` is the padding and border that the extents count as well as the content.
fn resolve_limits(
  preferred: Extent,
  minimum: Extent,
  maximum: Extent,
  whole: Length?,
  included: Length,
) -> Limits {
  Limits {
    preferred: resolve_extent(preferred, whole, included),
    minimum: resolve_extent(minimum, whole, included) else 0,
    maximum: resolve_extent(maximum, whole, included),
  }
}

fn resolve_extent(extent: Extent, whole: Length?, included: Length) -> Length? {
  claim succeeds == is_in_range(extent_of(extent, whole) else 0)
  claim if succeeds { result == content_size(extent, whole, included) }

  size = match extent {
    :auto => return none
    :fixed(length) => length
    :percent(percent) => to_length(percent_of(percent, try whole))
  }

  max(size - included, 0)
}

fn resolve_margin(size: MarginSize, width: Length) -> Offset {
  claim succeeds == is_in_range(margin_of(size, width))
  claim if succeeds { result == margin_of(size, width) }

  match size {
    :auto => 0
    :fixed(offset) => offset
    :percent(percent) => percent_of(percent, width)
  }
}

fn resolve_padding(size: PaddingSize, width: Length) -> Length {
  claim padding_of(size, width) >= 0 and succeeds == is_in_range(padding_of(size, width))
  claim if succeeds { result == padding_of(size, width) }

  match size {
    :fixed(length) => length
    :percent(percent) => to_length(percent_of(percent, width))
  }
}

// Rounding toward 0 keeps shares that add up to 100% from overflowing the whole.
fn percent_of(percent: SignedPercent, whole: Length) -> Offset {
  claim succeeds == is_in_range(share(percent, whole))
  claim if succeeds { result == share(percent, whole) }

  to_offset(whole.mul_div(percent.units, SignedPercent(100).units, :down) else fail TooLarge {})
}

// The same values, as claims describe them.
internal spec fn Space.room(self) -> Room { Room { width: @width, height: @height } }

pub spec fn Sizes.shape(self) -> Shape {
  Shape {
    margin: @margin.around(),
    border: around(@border),
    padding: around(@padding),
    width: @width,
    height: @height.bounds(),
  }
}

pub spec fn Request.wish(self) -> Wish {
  Wish {
    margin: @margin.around(),
    border: around(@border),
    padding: around(@padding),
    width: @width.bounds(),
    height: @height.bounds(),
  }
}

pub spec fn Limits.bounds(self) -> Bounds {
  Bounds { preferred: @preferred, minimum: @minimum, maximum: @maximum }
}

pub spec fn around(sides: Sides) -> Around {
  Around { top: sides.top, right: sides.right, bottom: sides.bottom, left: sides.left }
}

internal spec fn UsedMargins.around(self) -> Around {
  Around { top: @top, right: @right, bottom: @bottom, left: @left }
}
