// A document that has been laid out, and the reasons for its gaps.

must only panic explicitly

part exact/layout, proofs/route, route

import ./band { Band, Edge, is_path }
import ./canvas { Canvas }
import ./exact/document { Item, Spot, end_of, exit_of, foot_of, is_nested, opened, spot_of }
import ./exact/outline { is_parent, is_seated }
import ./exact/scene { Scene }
import ./flow { Flow }
import ./gap { Gap, Margin, MarginSide, Side, includes, merged_size }
import ./sizing { Space, UsedMargins, around }
import ./style { Sides }
import ./units { BlockId, Length, Offset }

// Positions are from the page's top left corner, and y grows downward.
pub data Rect { x: Offset, y: Offset, width: Length, height: Length }

pub fn Rect.right(self) -> Int { @x + @width }
pub fn Rect.bottom(self) -> Int { @y + @height }

// Where one block ended up.
pub data Placed {
  name: Text,
  parent: BlockId?,

  // The outside of the border, and the inside of the padding.
  frame: Rect,
  content: Rect,

  margin: UsedMargins,
  border: Sides,
  padding: Sides,
}

// Where a block's edges are among the bands of its lane, and the first id after those of the blocks
// inside it.
pub data Links { lane: Size, top: Edge, bottom: Edge, end: BlockId }

// One way down: the page, or a column from the top of its row's content to the bottom. The blocks
// that it holds start at `origin`, after `skipped` bands.
pub data Lane { flow: Flow, origin: Offset = 0, skipped: Size = 0, fork: Fork? = none }

// Where a column's lane branches off. In the row's own lane, one band stands for all its columns,
// unless the row is empty.
pub data Fork { column: BlockId, row: BlockId, band: Size? }

// Finds an edge that was noted when the lane only had the blocks that it holds.
pub fn Lane.edge(self, noted: Edge) -> Edge {
  proved require @skipped + noted.gap <= @flow.bands.size

  Edge { ..noted, gap: @skipped + noted.gap }
}

pub type Layout {
  // Every block, by its id.
  pub readonly blocks: List<Placed>,

  // How far down the page the document reaches, with its outer margins. Content that overflows a
  // block's height doesn't count, and negative margins take from it, so draw within `canvas`.
  pub readonly height: Length,

  // The smallest rectangle that holds the page, every frame that has a height, and each leaf's
  // content, even where that overflows.
  pub readonly canvas: Canvas,

  links: List<Links>,

  // The page's lane, and then each column's.
  lanes: List<Lane>,

  // The lane of each row's tallest column, by the lane and the position of the row's band.
  tallest: Map<(Size, Size), Size>,

  // The document that was laid out, with each leaf's height. Only claims can read it.
  items: ProofOnly<List<Item>>,
}
  claim @lanes.size > 0
  claim every key, column in @tallest { key.0 < column < @lanes.size }

internal fn Layout.new(
  width: Length,
  measured: [Length],
  take blocks: List<Placed>,
  take links: List<Links>,
  take lanes: List<Lane>,
  take tallest: Map<(Size, Size), Size>,
  items: ProofOnly<List<Item>>,
) -> Layout {
  proved require lanes.size > 0 and every key, column in tallest { key.0 < column < lanes.size }
  proved require measured.size == blocks.size and measured == items.map(item => item.leaf else 0)
  claim result.has_canvas(width)

  height = max(lanes[0].flow.y, 0)
  canvas = Canvas.around(width, height, blocks, measured)
  Layout { blocks, height, canvas, links, lanes, tallest, items }
}

// Returns the first block that has this name.
pub fn Layout.find(self, name: Str) -> BlockId? {
  claim if result is some(id) { id < @blocks.size and @blocks[id].name == name }
  claim every id in 0..(result else @blocks.size) { @blocks[id].name != name }

  @blocks.find_where(block => block.name == name)
}

// The margins that merged with a block's top margin, including that one.
pub fn Layout.gap_above(self, block: BlockId) -> read Gap {
  claim result.margins == @margins_at(@gap_of(block, :top))

  links = @links_of(block)
  @gap_at(links.lane, links.top.gap)
}

// The margins that merged with a block's bottom margin, including that one.
pub fn Layout.gap_below(self, block: BlockId) -> read Gap {
  claim result.margins == @margins_at(@gap_of(block, :bottom))

  links = @links_of(block)
  @gap_at(links.lane, links.bottom.gap)
}

// Accounts for the whole page from top to bottom. Each band starts where the one before it ends.
// In a row, they follow the column that was tallest before any grew.
pub fn Layout.bands(self) -> List<Band> {
  claim terminates
  claim never panics
  claim if @has_edges() { is_path(result, 0, @foot()) }
  claim every band in result { @has_band(band) }

  // Only gaps with no margins are left out, and each row's band is replaced by one column's.
  claim if @has_edges() { result == @rest_of(0, 0) }

  @bands_of_lane(0)
}

// Accounts for the distance from the bottom of `upper` to the top of `lower`. If either is an empty
// block that lies inside a gap, only the part of the gap that's between them is included. Returns
// none unless `lower` comes after the end of `upper` in the document, and isn't in another column
// of the same row.
pub fn Layout.between(self, upper: BlockId, lower: BlockId) -> List<Band>? {
  spec start = @blocks.get(upper)?.frame.bottom() else 0
  spec end = @blocks.get(lower)?.frame.y else 0

  claim if @has_lanes() {
    (result is not none) == (@is_before(upper, lower) and not @are_side_by_side(upper, lower))
  }

  claim if @has_edges() and result is some(bands) { is_path(bands, start, end) }

  // Nothing on the way is left out, even if it comes to 0, as margins that cancel do.
  claim if @has_edges() and result is some(bands) {
    (first, last) = (@links[upper], @links[lower])
    if first.lane == last.lane {
      @covers(bands, Stretch { lane: first.lane, from: first.bottom, to: last.top })
    } else {
      @route(upper, lower) is some(route) and every stretch in route { @covers(bands, stretch) }
    }
  }

  above = @links_of(upper)
  below = @links_of(lower)
  if lower < above.end { return none }

  if above.lane == below.lane {
    proof if @has_lanes() { share_a_column(self, upper, lower) }
    proof if @has_edges() {
      has_both_edges(self, upper)
      has_both_edges(self, lower)
    }

    return @bands_along(Stretch { lane: above.lane, from: above.bottom, to: below.top })
  }

  route = try @route(upper, lower)
  var bands = List<Band>()
  for at, stretch in route {
    invariant if @has_edges() {
      is_path(bands, start, @reached(route, at, start))
        and every done in 0..at { @covers(bands, route[done]) }
    }

    more = @bands_along(stretch)
    proof {
      paths_join(bands, more, start, @top_of(stretch), @bottom_of(stretch))
      stays_covered(self, bands, more)
    }

    bands.append(more)
  }

  bands
}

// Puts one of this layout's bands into words, as in "10 = card's top padding".
pub fn Layout.explain(self, band: Band) -> Text {
  (block, part) = match band.cause {
    :margins(gap) => return @explain_gap(gap)
    :rest_of_gap(gap, _) => {
      return "{band.size()} = {@reasons_for(gap)}, less the {gap.size() - band.size()} already passed"
    }
    :border(block, side) => (block, "{side.name} border")
    :padding(block, side) => (block, "{side.name} padding")
    :content(block) => (block, "content")
    :cut_off(block) => return "{band.size()} = margins cut off by {@name_of(block)}'s height"
    :spare(block) => (block, if band.size() > 0 { "unfilled height" } else { "overflow" })
  }

  "{band.size()} = {@name_of(block)}'s {part}"
}

// Puts one of this layout's gaps into words. The margins that are responsible for it come first.
pub fn Layout.explain_gap(self, gap: Gap) -> Text { "{gap.size()} = {@reasons_for(gap)}" }

fn Layout.reasons_for(self, gap: Gap) -> Text {
  if gap.margins.is_empty() { return "no margins" }

  responsible = [gap.largest_positive, gap.most_negative].filter_map(margin => margin)
  absorbed = gap.margins.filter(margin => not responsible.has(margin))
  sum = @list_margins(responsible, " + ")
  if absorbed.is_empty() { sum } else { "{sum}, absorbing {@list_margins(absorbed, ", ")}" }
}

fn Layout.list_margins(self, margins: [Margin], separator: Str) -> Text {
  margins
    .map(margin => "{@name_of(margin.block)}'s {in_words(margin.side)} ({margin.size})")
    .join(separator)
}

table in_words(side: MarginSide) -> Str {
  :top     => "top margin"
  :bottom  => "bottom margin"
  :spacing => "spacing"
}

fn Layout.name_of(self, block: BlockId) -> Text {
  name = @blocks.get(block)?.name else not_in_layout(block)
  if name.is_empty() { "block {block}" } else { name }
}

fn Layout.links_of(self, block: BlockId) -> Links { @links.get(block) else not_in_layout(block) }

fn not_in_layout(block: BlockId) -> never { panic("this layout has no block {block}") }

fn Layout.lane(self, lane: Size) -> read Lane { @lanes.get(lane) else panic("every lane was kept") }

fn Layout.gap_at(self, lane: Size, at: Size) -> read Gap {
  (@lane(lane).flow.bands.get(at) else panic("every gap was closed")).gap()
}
