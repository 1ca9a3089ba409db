// Why rule 2 follows from the order of the gaps.

part of proved

proof fn band_is_one_gap(layout: Layout, band: Band) {
  require layout.has_margins(), layout.is_in_order(), layout.has_band(band)
  claim if band.cause is :margins(gap) { is_one_gap(layout, gap.margins) }

  if band.cause is :margins(_) { margins_are_one_gap(layout, layout.position_of(band)) }
}

proof fn margins_are_one_gap(layout: Layout, gap: Int) {
  require layout.has_margins(), layout.is_in_order()
  claim is_one_gap(layout, layout.margins_at(gap))

  prove every a in layout.margins_at(gap) {
    is_margin_of(layout.blocks, a) and layout.gap_of(a.block, a.side) == gap
  }
}
