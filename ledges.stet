// Finds the points in a gap that are within the limit on lengths, for a blank block to lie at.

must only panic explicitly

import ./band { Band }
import ./exact/ledge { last_in_range, least, most }
import ./gap { Gap, Margin, highest, lowest, merged_size, sizes_in }
import ./units { Offset }

// A point in a gap that's within the limit on lengths, after `passed` of its margins.
pub data Ledge { passed: Size, y: Offset }

// For each number of a gap's margins, the last ledge that comes after no more than that many.
internal fn ledges_in(band: Band) -> List<Ledge> {
  proved require band.cause is :margins(_)
  claim never panics
  claim are_ledges(band, result)

  var ledge = Ledge { passed: 0, y: band.top }, part = Gap.new()
  var ledges: List<Ledge> = [ledge]
  for at, margin in band.gap().margins {
    invariant part.margins == band.margins()[..at] and ledges.size == at + 1 and ledges[at] == ledge
    invariant every count, each in ledges { is_ledge(band, count, each) }

    part.add(margin)
    proof merges_alike(part.margins)
    if Offset.of(band.top + part.size()) is some(y) {
      ledge = Ledge { passed: part.margins.size, y }
    }

    ledges.push(ledge)
  }

  ledges
}

// Whether this is the last ledge that comes after no more than `count` of the band's margins.
spec fn is_ledge(band: Band, count: Int, ledge: Ledge) -> Bool {
  ledge.passed <= count <= band.margins().size
    and ledge.y == band.top + merged_size(band.margins()[..ledge.passed])
    and ledge.y == last_in_range(band.top, sizes_in(band.margins()[..count]))
}

internal spec fn are_ledges(band: Band, ledges: [Ledge]) -> Bool {
  opaque
  ledges.size == band.margins().size + 1
    and every count, ledge in ledges { is_ledge(band, count, ledge) }
}

proof fn merges_alike(margins: [Margin]) {
  claim most(sizes_in(margins)) == highest(margins) and least(sizes_in(margins)) == lowest(margins)
}
