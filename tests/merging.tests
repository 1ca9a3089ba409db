// Checks on random documents which margins are in which gaps, for rules 1 and 2 in NOTES.md.

import blockflow { Layout, lay_out }
import ./documents { for_documents, measure }
import ./relations { comes_before, edge_of }

pub fn expect_no_merge_through_edges(layout: Layout) {
  for band in layout.bands() {
    :margins(gap) = band.cause else continue
    edges = gap.margins.map(margin => edge_of(layout, gap, margin))
    for id, block in layout.blocks {
      if block.border.top + block.padding.top > 0 {
        expect edges.count(edge => comes_before(layout, (id, :top), edge)) is 0
          or edges.all(edge => comes_before(layout, (id, :top), edge))
      }

      if block.border.bottom + block.padding.bottom > 0 {
        expect edges.count(edge => comes_before(layout, edge, (id, :bottom))) is 0
          or edges.all(edge => comes_before(layout, edge, (id, :bottom)))
      }
    }
  }
}

test "margins never merge through padding or a border" (seed: u64) {
  for_documents(seed, (root, page) => expect_no_merge_through_edges(lay_out(root, page, measure)))
}

pub fn expect_margins_are_in_their_gaps(layout: Layout) {
  for id, block in layout.blocks {
    above =
      layout.gap_above(id).margins.filter(margin => margin.block == id and margin.side is :top)
    below =
      layout.gap_below(id).margins.filter(margin => margin.block == id and margin.side is :bottom)
    expect above.sum(margin => margin.size) == block.margin.top
    expect below.sum(margin => margin.size) == block.margin.bottom
  }
}

test "a block's margins are in the gaps above and below it" (seed: u64) {
  for_documents(
    seed,
    (root, page) => expect_margins_are_in_their_gaps(lay_out(root, page, measure)),
  )
}
