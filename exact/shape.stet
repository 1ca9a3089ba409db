// Says what sizes a style asks for, in numbers that have no limit. This is only for claims, and it
// shares no code with sizing.stet, which is proved to agree with it.

import ../style { Extent, MarginSize, PaddingSize, SignedPercent, Style }

// The limit is the one that README.md promises, and is written out so that it can't shrink unseen.
pub spec fn is_in_range(number: Int) -> Bool {
  -1_000_000_000_000_000 <= number <= 1_000_000_000_000_000
}

// The content of the parent, or the page.
pub spec data Room { width: Int, height: Int? }

pub spec data Around { top: Int, right: Int, bottom: Int, left: Int }
pub spec data Bounds { preferred: Int?, minimum: Int, maximum: Int? }
pub spec data Shape { margin: Around, border: Around, padding: Around, width: Int, height: Bounds }

// What a style asks for, before a width is chosen.
pub spec data Wish {
  margin: Around,
  border: Around,
  padding: Around,
  width: Bounds,
  height: Bounds,
}

pub spec fn Wish.across(self) -> Int {
  @border.left + @padding.left + @padding.right + @border.right
}

pub spec fn Wish.shape(self, width: Int, left: Int, right: Int) -> Shape {
  margin = Around { ..@margin, left, right }
  Shape { margin, border: @border, padding: @padding, width, height: @height }
}

pub spec fn Shape.above(self) -> Int { @border.top + @padding.top }
pub spec fn Shape.below(self) -> Int { @border.bottom + @padding.bottom }
pub spec fn Shape.before(self) -> Int { @border.left + @padding.left }
pub spec fn Shape.after(self) -> Int { @border.right + @padding.right }

pub spec fn Shape.room(self) -> Room {
  Room {
    width: @width,
    height: if @height.preferred is some(size) { @height.used(size) } else { none },
  }
}

// The size that's used for content that would otherwise take `natural`.
pub spec fn Bounds.used(self, natural: Int) -> Int {
  wanted = @preferred else natural
  capped = if @maximum is some(maximum) and wanted > maximum { maximum } else { wanted }
  if capped < @minimum { @minimum } else { capped }
}

pub spec fn share(percent: SignedPercent, whole: Int) -> Int {
  opaque

  claim if percent >= 0 and whole >= 0 { result >= 0 }

  whole * percent.units / 1_000_000
}

pub spec fn margin_of(size: MarginSize, width: Int) -> Int {
  match size {
    :auto => 0
    :fixed(offset) => offset
    :percent(percent) => share(percent, width)
  }
}

pub spec fn padding_of(size: PaddingSize, width: Int) -> Int {
  match size {
    :fixed(length) => length
    :percent(percent) => share(percent, width)
  }
}

pub spec fn extent_of(extent: Extent, whole: Int?) -> Int? {
  match extent {
    :auto => none
    :fixed(length) => length
    :percent(percent) => share(percent, try whole)
  }
}

// What an extent leaves for the content, if it also counts `included`.
pub spec fn content_size(extent: Extent, whole: Int?, included: Int) -> Int? {
  max((try extent_of(extent, whole)) - included, 0)
}

pub spec fn wish_of(style: Style, room: Room) -> Wish {
  opaque
  border = Around {
    top: style.border.top,
    right: style.border.right,
    bottom: style.border.bottom,
    left: style.border.left,
  }

  padding = Around {
    top: padding_of(style.padding.top, room.width),
    right: padding_of(style.padding.right, room.width),
    bottom: padding_of(style.padding.bottom, room.width),
    left: padding_of(style.padding.left, room.width),
  }

  across = border.left + padding.left + padding.right + border.right
  down = border.top + padding.top + padding.bottom + border.bottom
  (beside, over) = if style.box_sizing is :border_box { (across, down) } else { (0, 0) }
  widths = Bounds {
    preferred: content_size(style.width, room.width, beside),
    minimum: content_size(style.min_width, room.width, beside) else 0,
    maximum: content_size(style.max_width, room.width, beside),
  }

  height = Bounds {
    preferred: content_size(style.height, room.height, over),
    minimum: content_size(style.min_height, room.height, over) else 0,
    maximum: content_size(style.max_height, room.height, over),
  }

  margin = Around {
    top: margin_of(style.margin.top, room.width),
    right: margin_of(style.margin.right, room.width),
    bottom: margin_of(style.margin.bottom, room.width),
    left: margin_of(style.margin.left, room.width),
  }

  Wish { margin, border, padding, width: widths, height }
}

pub spec fn shape_of(style: Style, room: Room) -> Shape {
  opaque
  wish = wish_of(style, room)
  available = room.width - wish.across() - wish.margin.left - wish.margin.right
  width = wish.width.used(available)
  spare = max(available - width, 0)
  left = match (style.margin.left, style.margin.right) {
    (:auto, :auto) => spare / 2
    (:auto, _) => spare
    else => wish.margin.left
  }

  wish.shape(width, left, room.width - left - wish.across() - width)
}

// Whether all that a style asks for is within the limit on lengths.
pub spec fn wish_fits(style: Style, room: Room) -> Bool {
  opaque
  wish = wish_of(style, room)
  is_in_range(wish.across())
    and is_in_range(wish.border.top + wish.padding.top + wish.padding.bottom + wish.border.bottom)
    and is_in_range(wish.margin.top)
    and is_in_range(wish.margin.bottom)
    and is_in_range(wish.margin.left)
    and is_in_range(wish.margin.right)
    and extents_fit(style.width, style.min_width, style.max_width, room.width)
    and extents_fit(style.height, style.min_height, style.max_height, room.height)
}

// Whether the width and the side margins that a block is given are within that limit.
pub spec fn Shape.fits(self) -> Bool {
  is_in_range(@width) and is_in_range(@margin.left) and is_in_range(@margin.right)
}

pub spec fn style_fits(style: Style, room: Room) -> Bool {
  opaque
  wish_fits(style, room) and shape_of(style, room).fits()
}

spec fn extents_fit(preferred: Extent, minimum: Extent, maximum: Extent, whole: Int?) -> Bool {
  is_in_range(extent_of(preferred, whole) else 0)
    and is_in_range(extent_of(minimum, whole) else 0)
    and is_in_range(extent_of(maximum, whole) else 0)
}
