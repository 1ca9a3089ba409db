// Why rule 2 follows from the order of the gaps.

part of proved

proof fn band_is_one_gap(layout: Layout, band: Band) {
  require layout.has_margins(), layout.is_in_order(), layout.has_band(band)
  claim if band.cause is :margins(gap) { is_one_gap(layout, gap.margins) }

  if band.cause is :margins(_) { margins_are_one_gap(layout, layout.position_of(band)) }
}

proof fn margins_are_one_gap(layout: Layout, gap: Int) {
  require layout.has_margins(), layout.is_in_order()
  claim is_one_gap(layout, layout.margins_at(gap))

  prove every a in layout.margins_at(gap) {
    is_margin_of(layout.blocks, a) and layout.gap_of(a.block, a.side) == gap
  }

  prove every a in layout.margins_at(gap) {
    every b in layout.margins_at(gap) {
      every id in 0..layout.blocks.size { are_on_one_side(layout, a, b, id) }
    }
  } by {
    share_a_side(layout, a, b, id)
  }
}

proof fn share_a_side(layout: Layout, a: Margin, b: Margin, id: Int) {
  require layout.is_in_order(), 0 <= id < layout.blocks.size
  require is_margin_of(layout.blocks, a), is_margin_of(layout.blocks, b)
  require layout.gap_of(a.block, a.side) == layout.gap_of(b.block, b.side)
  claim are_on_one_side(layout, a, b, id)
}
