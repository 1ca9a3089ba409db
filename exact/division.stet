// Says how a row's width is divided, in numbers that have no limit. This is only for claims, and it
// shares no code with widths.stet, which is proved to agree with it.

import ./shape { Room, Shape, Wish, is_in_range, wish_fits, wish_of }
import ../style { Style }

// The styles of a row's columns, the room that it offers them, and where that starts.
pub spec data Division { styles: [Style], room: Room, x: Int }

pub spec fn Division.style(self, index: Int) -> Style { @styles.get(index) else Style {} }
pub spec fn Division.wish(self, index: Int) -> Wish { wish_of(@style(index), @room) }
pub spec fn Division.wish_fits(self, index: Int) -> Bool { wish_fits(@style(index), @room) }

// The width of a column with its margins, if its content is this wide.
pub spec fn Division.outer_width(self, index: Int, width: Int) -> Int {
  wish = @wish(index)
  wish.margin.left + wish.across() + width + wish.margin.right
}

// The room that the first `count` columns take, if the automatic ones are offered this share.
pub spec fn Division.taken(self, count: Int, share: Int) -> Int {
  if count <= 0 { return 0 }
  @taken(count - 1, share) + @outer_width(count - 1, @wish(count - 1).width.used(share))
}

pub spec fn Division.has_room_for(self, share: Int) -> Bool {
  @taken(@styles.size, share) <= @room.width
}

// The largest share that fits, or else 0. If a share beyond the limit on lengths would fit too, any
// column that it widens gets an odd unit, and so is too large.
pub spec fn Division.share(self) -> Int { @largest_up_to(1_000_000_000_000_000) }

spec fn Division.largest_up_to(self, most: Int) -> Int {
  claim 0 <= result <= max(most, 0) and (result == 0 or @has_room_for(result))
  claim every share in result + 1..=most { not @has_room_for(share) }

  if most <= 0 { 0 } else if @has_room_for(most) { most } else { @largest_up_to(most - 1) }
}

// Whether a share that's one larger would widen a column.
pub spec fn Division.would_widen(self, index: Int) -> Bool {
  bounds = @wish(index).width
  bounds.used(@share() + 1) > bounds.used(@share())
}

// The units that are left over once the first `count` columns have had theirs.
pub spec fn Division.odd_units(self, count: Int) -> Int {
  if count <= 0 { return @room.width - @taken(@styles.size, @share()) }
  before = @odd_units(count - 1)
  if before > 0 and @would_widen(count - 1) { before - 1 } else { before }
}

pub spec fn Division.width(self, index: Int) -> Int {
  odd_unit = if @odd_units(index) > 0 and @would_widen(index) { 1 } else { 0 }
  @wish(index).width.used(@share()) + odd_unit
}

// Where a column's left margin starts.
pub spec fn Division.left_of(self, index: Int) -> Int {
  if index <= 0 {
    @x
  } else {
    @left_of(index - 1) + @outer_width(index - 1, @width(index - 1))
  }
}

pub spec fn Division.shape(self, index: Int) -> Shape {
  opaque
  (wish, width) = (@wish(index), @width(index))
  right = if index == @styles.size - 1 {
    @x + @room.width - @left_of(index) - wish.margin.left - wish.across() - width
  } else {
    wish.margin.right
  }

  wish.shape(width, wish.margin.left, right)
}

pub spec fn Division.content_x(self, index: Int) -> Int {
  opaque
  wish = @wish(index)
  @left_of(index) + wish.margin.left + wish.border.left + wish.padding.left
}

pub spec fn Division.column_fits(self, index: Int) -> Bool {
  @shape(index).fits() and is_in_range(@content_x(index))
}

// Whether all that the columns ask for, and all that they're given, is within the limit on lengths.
pub spec fn Division.fits(self) -> Bool {
  opaque
  every index in 0..@styles.size { @wish_fits(index) and @column_fits(index) }
}

// The shares that fit are those up to the largest.
pub proof fn fits_up_to_share(division: Division, share: Int) {
  require 0 < share <= 1_000_000_000_000_000
  claim division.has_room_for(share) == (share <= division.share())

  // A smaller share never takes more room.
  if share <= division.share() {
    takes_no_less(division, division.styles.size, share, division.share())
  }
}

proof fn takes_no_less(division: Division, count: Int, smaller: Int, larger: Int) {
  require smaller <= larger
  claim division.taken(count, smaller) <= division.taken(count, larger)

  if count > 0 { takes_no_less(division, count - 1, smaller, larger) }
}

// No room is wasted and no column sticks out, unless no share fits or every share does. The last
// right margin is then the one that was asked for.
pub proof fn uses_all_its_room(division: Division) {
  require division.has_room_for(0), not division.has_room_for(1_000_000_000_000_001)
  claim division.left_of(division.styles.size) == division.x + division.room.width

  share = division.share()

  // There are fewer odd units than columns that a larger share would widen.
  prove division.has_room_for(share) and not division.has_room_for(share + 1)
  prove division.odd_units(0) == division.room.width - division.taken(division.styles.size, share)
  hands_out_odd_units(division, division.styles.size)
}

proof fn hands_out_odd_units(division: Division, count: Int) {
  spec share = division.share()
  spec odd_units = division.odd_units(0)
  spec widened = division.taken(count, share + 1) - division.taken(count, share)

  require odd_units >= 0, count >= 0

  claim division.odd_units(count) == max(odd_units - widened, 0)
  claim division.left_of(count)
    == division.x + division.taken(count, share) + odd_units - division.odd_units(count)

  if count > 0 { hands_out_odd_units(division, count - 1) }
}

// Whether two rows offer the same room to columns that ask for the same sizes.
pub spec fn Division.is_like(self, other: Division) -> Bool {
  (@room == other.room and @x == other.x and @styles.size == other.styles.size)
    and every index in 0..@styles.size { @wish(index) == other.wish(index) }
}

pub proof fn divides_alike(a: Division, b: Division, index: Int) {
  require a.is_like(b), 0 <= index < a.styles.size
  claim a.shape(index) == b.shape(index) and a.content_x(index) == b.content_x(index)

  takes_alike(a, b, a.styles.size, a.share())
  starts_alike(a, b, index)
}

proof fn takes_alike(a: Division, b: Division, count: Int, share: Int) {
  require a.is_like(b), count <= a.styles.size
  claim a.taken(count, share) == b.taken(count, share)

  if count > 0 { takes_alike(a, b, count - 1, share) }
}

proof fn starts_alike(a: Division, b: Division, count: Int) {
  require a.is_like(b), a.share() == b.share(), count <= a.styles.size
  claim a.odd_units(count) == b.odd_units(count) and a.left_of(count) == b.left_of(count)

  if count > 0 { starts_alike(a, b, count - 1) }
}
