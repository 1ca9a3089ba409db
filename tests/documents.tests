// Makes random documents. Most properties keep their defaults and sizes are small, so that empty
// blocks, ties and long runs of touching margins are common.

import blockflow {
  Align, Block, Column, Extent, Layout, Length, MarginSize, Margins, Padding, PaddingSize, Sides,
  SignedPercent, Space, Style, max_length,
}
import random { Rng }
import ./helpers { map_inner }

// A leaf is an area of text, which gets taller as it gets narrower.
pub fn measure(area: Int, width: Length) -> Int { area.ceil_div(max(width, 1)) }

// Whether each block is empty: neither it nor anything in it has a height, or content that has one.
pub fn emptiness(root: Block<Int>, layout: Layout) -> List<Bool> {
  var is_empty = layout.blocks.map(block => block.frame.height == 0)
  for id, entry in reverse root.in_order() {
    if entry.block.content is :leaf(area) and measure(area, layout.blocks[id].content.width) > 0 {
      is_empty[id] = false
    }

    if not is_empty[id] and entry.parent is some(parent) { is_empty[parent] = false }
  }

  is_empty
}

// Calls `check` with many documents, each with its page. The first half have no rows, and every
// other one is checked again with spacings.
pub fn for_documents(seed: u64, check: fn(Block<Int>, Space)) {
  var rng = random.new(seed)
  for count in 0..40 {
    page = Space {
      width: rng.below(200),
      height: if rng.below(2) == 0 { none } else { rng.below(100) },
    }

    root = random_block(edit rng, 4, count >= 20)
    check(root, page)
    if count % 2 == 0 { check(with_spacings(edit rng, root), page) }
  }
}

// Gives most blocks a spacing. A third lose their margins, since few empty ones have none.
fn with_spacings(edit rng: Rng, block: Block<Int>) -> Block<Int> {
  var style = Style { ..block.style, spacing: 5 * rng.below(5) }
  if rng.below(3) == 0 { style.margin = Margins {} }
  Block { ..map_inner(block, inner => with_spacings(edit rng, inner)), style }
}

// Like `for_documents`, with margins and spacings about as large as the limit. They mostly come in
// pairs that cancel, so that many of the documents can still be laid out.
pub fn for_extreme_documents(seed: u64, check: fn(Block<Int>, Space)) {
  var rng = random.new(seed)
  for_documents(seed, (root, page) => check(with_extremes(edit rng, root), page))
}

fn with_extremes(edit rng: Rng, block: Block<Int>) -> Block<Int> {
  var changed = map_inner(block, inner => with_extremes(edit rng, inner))
  if edit changed.content is :children(blocks) {
    if rng.below(8) == 0 { changed.style.spacing = max_length }
    for at in 1..blocks.size {
      size = (max_length - 5 * rng.below(4)) * (rng.below(3) - 1)
      if changed.style.spacing == max_length {
        blocks[at].style.margin.top = :fixed(-max_length)
      } else if size != 0 {
        blocks[at - 1].style.margin.bottom = :fixed(size)
        blocks[at].style.margin.top = :fixed(-size)
      }
    }
  }

  changed
}

fn random_block(edit rng: Rng, levels: Int, has_rows: Bool) -> Block<Int> {
  style = random_style(edit rng)
  if levels == 0 or rng.below(levels + 1) == 0 {
    return Block.leaf("", style, max(rng.below(3000) - 1500, 0))
  }

  count = rng.below(4)
  if has_rows and rng.below(2) == 0 {
    return Block.row("", style, List.filled_by(count, _ => random_column(edit rng, levels - 1)))
  }

  Block.group("", style, List.filled_by(count, _ => random_block(edit rng, levels - 1, has_rows)))
}

// Half the columns have no margins, since a row is seldom empty otherwise.
fn random_column(edit rng: Rng, levels: Int) -> Column<Int> {
  var style = random_style(edit rng)
  if rng.below(2) == 0 { style.margin = Margins {} }
  children = List.filled_by(rng.below(3), _ => random_block(edit rng, levels, true))
  Column.new("", style, children, Align.all[rng.below(3)])
}

fn random_style(edit rng: Rng) -> Style {
  Style {
    margin: Margins {
      top: margin(edit rng),
      right: margin(edit rng),
      bottom: margin(edit rng),
      left: margin(edit rng),
    },
    border: Sides {
      top: border(edit rng),
      right: border(edit rng),
      bottom: border(edit rng),
      left: border(edit rng),
    },
    padding: Padding {
      top: padding(edit rng),
      right: padding(edit rng),
      bottom: padding(edit rng),
      left: padding(edit rng),
    },
    width: extent(edit rng),
    min_width: extent(edit rng),
    max_width: extent(edit rng),
    height: extent(edit rng),
    min_height: extent(edit rng),
    max_height: extent(edit rng),
    box_sizing: if rng.below(4) == 0 { :border_box } else { :content_box },
  }
}

fn margin(edit rng: Rng) -> MarginSize {
  match rng.below(8) {
    0 | 1 => :auto
    2 => :percent(SignedPercent.units(rng.below(400_000) - 200_000))
    else => :fixed(5 * (rng.below(9) - 3))
  }
}

fn border(edit rng: Rng) -> Length {
  if rng.below(12) == 0 { rng.below(3) + 1 } else { 0 }
}

fn padding(edit rng: Rng) -> PaddingSize {
  if rng.below(20) == 0 {
    :percent(SignedPercent.units(rng.below(50_000)))
  } else {
    :fixed(border(edit rng))
  }
}

fn extent(edit rng: Rng) -> Extent {
  match rng.below(20) {
    0 => :fixed(0)
    1 | 2 => :fixed(rng.below(80))
    3 => :percent(SignedPercent.units(rng.below(1_500_000)))
    else => :auto
  }
}
