// Checks on random documents that each band is put down to the right block, for the right reason.

import blockflow { Band, BlockId, Cause, Layout, Placed, Rect, lay_out }
import ./documents { for_documents, measure }
import ./relations { columns_of, edge_of, is_inside, is_within }

// The total that the page's bands put down to one cause.
fn total(bands: [Band], cause: Cause) -> Int {
  bands.sum(band => if band.cause == cause { band.size() } else { 0 })
}

// Whether the bands go through every column that a block is in, judging by the blocks they name.
fn is_followed(layout: Layout, columns: [BlockId], bands: [Band], block: BlockId) -> Bool {
  named = bands.flat_map(band => blocks_named(band))
  columns.all(
    column => not is_within(layout, block, column) or named.any(id => is_within(layout, id, column))
  )
}

fn blocks_named(band: Band) -> List<BlockId> {
  match band.cause {
    :margins(gap) | :rest_of_gap(gap, _) => gap.margins.map(margin => margin.block)
    :border(id, _) | :padding(id, _) | :content(id) | :cut_off(id) | :spare(id) => [id]
  }
}

test "borders, padding and content are put down to the blocks that have them" (seed: u64) {
  for_documents(seed, (root, page) => {
    layout = lay_out(root, page, measure)
    bands = layout.bands()
    columns = columns_of(root)
    for id, entry in root.in_order() {
      Placed { border, padding, content, .. } = layout.blocks[id]
      expect total(bands, :content(id)) == 0 or entry.block.content is :leaf(_)
      if not is_followed(layout, columns, bands, id) { continue }

      expect total(bands, :border(id, :top)) == border.top
      expect total(bands, :border(id, :bottom)) == border.bottom
      expect total(bands, :padding(id, :top)) == padding.top
      expect total(bands, :padding(id, :bottom)) == padding.bottom
      expect total(bands, :content(id))
        == if entry.block.content is :leaf(area) { measure(area, content.width) } else { 0 }
      expect bands.all(
        band => band.cause != :spare(id)
          or band.bottom == content.bottom()
          or (columns.has(id) and band.top == content.y)
      )
    }
  })
}

test "an overflow or unfilled height can be seen in the rectangles" (seed: u64) {
  for_documents(seed, (root, page) => {
    layout = lay_out(root, page, measure)
    entries = root.in_order()
    for band in layout.bands() {
      :spare(id) = band.cause else continue
      room = layout.blocks[id].content
      inside: List<Rect> = if entries[id].block.content is :leaf(area) {
        [Rect { ..room, height: measure(area, room.width) }]
      } else {
        layout.blocks.filter(block => block.parent == id).map(block => block.frame)
      }

      is_above = entries[id].seat?.align is :middle | :bottom and band.top == room.y
      if band.size() < 0 {
        expect inside.any(rect => rect.bottom() >= room.bottom() - band.size())
      } else if entries[id].block.content is :columns(_) {
        expect inside.is_empty() or inside.any(rect => rect.bottom() <= room.bottom() - band.size())
      } else if not is_above and inside.last() is some(rect) and rect.height > 0 {
        expect rect.bottom() <= room.bottom() - band.size()
      }
    }
  })
}

test "margins are cut off by the block that they're in, and by no more than their gap" (seed: u64) {
  for_documents(seed, (root, page) => {
    layout = lay_out(root, page, measure)
    bands = layout.bands()
    for at, band in bands {
      :cut_off(id) = band.cause else continue
      :margins(gap) = bands[at - 1].cause else panic("only a gap can be cut off")
      expect gap.margins.all(margin => is_inside(layout, edge_of(layout, gap, margin).0, id))
      expect band.size().sign() == -gap.size().sign() and band.size().abs() <= gap.size().abs()

      // It keeps all of the gap that fits.
      expect band.bottom == layout.blocks[id].content.bottom() or band.size() == -gap.size()
    }
  })
}
