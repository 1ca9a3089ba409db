// Divides a row's width among its columns. That depends only on their styles, and never on what
// they hold.

must only panic explicitly

import ./exact/division { Division, fits_up_to_share }
import ./sizing { Request, Sizes, Space }
import ./style { Style }
import ./units { Length, Offset, max_length, to_offset }

// A column's sizes, and where its content starts.
pub data Slot { sizes: Sizes, content_x: Offset }

// Says which column is too large, by its position in the row.
pub data ColumnTooLarge { index: Size }

// `space` is what the row offers, and `row_x` is where that starts.
pub fn divide(styles: [Style], space: Space, row_x: Offset) -> List<Slot> fails ColumnTooLarge {
  spec division = Division { styles, room: space.room(), x: row_x }

  claim never panics
  claim succeeds == division.fits()
  claim if succeeds { are_slots(result, division) }
  claim if fails error { error.index < styles.size }

  var requests = List<Request>()
  for index, style in styles {
    invariant requests.size == index and every done in 0..index {
      requests[done].wish() == division.wish(done) and division.wish_fits(done)
    }

    requests.push(Request.of(style, space) catch _ { fail ColumnTooLarge { index } })
  }

  share = largest_share(requests, space.width, proof_only(division))
  var odd_units = space.width - width_taken(requests, share, proof_only(division))
  var slots = List<Slot>(), x: Int = row_x
  for index, asked in requests {
    invariant slots.size == index and every done in 0..index {
      is_slot(slots[done], division, done) and division.column_fits(done)
    }

    invariant x == division.left_of(index) and odd_units == division.odd_units(index)

    var width = asked.width.choose(share)
    if odd_units > 0 and asked.width.choose(share + 1) > width {
      width += 1
      odd_units -= 1
    }

    content_x = x + asked.margin.left + asked.border.left + asked.padding.left
    x += asked.beside() + width
    leftover = if index == requests.size - 1 { row_x + space.width - x } else { 0 }
    slot = Slot {
      sizes: asked.grant(width, asked.margin.left, asked.margin.right + leftover),
      content_x: to_offset(content_x),
    } catch _ {
      fail ColumnTooLarge { index }
    }

    slots.push(slot)
  }

  slots
}

// The largest content width for automatic columns with which the row fits, or else 0. A larger
// share never takes less room, so it can be found by halving, in 50 passes over the columns.
fn largest_share(requests: [Request], whole: Length, division: ProofOnly<Division>) -> Length {
  proved require are_requests(requests, division) and whole == division.room.width
  claim result == division.share()

  var low: Length = 0, high: Length = max_length
  while low < high {
    // The share that's sought stays between the two.
    invariant low <= division.share() <= high
    decreases high - low

    middle = high - (high - low) / 2

    // This is why one test rules out half of the shares.
    proof fits_up_to_share(division, middle)
    if width_taken(requests, middle, division) <= whole { low = middle } else { high = middle - 1 }
  }

  low
}

// The width of all the columns and their margins, if the automatic ones get this share. It can be
// far beyond an Int, even in a row whose margins bring every column back onto the page.
fn width_taken(requests: [Request], share: Length, division: ProofOnly<Division>) -> i128 {
  proved require are_requests(requests, division)
  claim result == division.taken(requests.size, share)

  var total: i128 = 0
  for asked in requests { total += asked.beside() + asked.width.choose(share) }

  total
}

spec fn are_requests(requests: [Request], division: Division) -> Bool {
  requests.size == division.styles.size
    and every index, asked in requests { asked.wish() == division.wish(index) }
}

pub spec fn are_slots(slots: [Slot], division: Division) -> Bool {
  slots.size == division.styles.size
    and every index, slot in slots { is_slot(slot, division, index) }
}

spec fn is_slot(slot: Slot, division: Division, index: Int) -> Bool {
  slot.sizes.shape() == division.shape(index) and slot.content_x == division.content_x(index)
}
