// A document that has been laid out, and the reasons for its gaps.

must only panic explicitly

import ./exact/document { Row, Spot, end_of, foot_of, is_nested, spot_of }
import ./exact/outline { is_parent }
import ./flow { Band, Edge, Flow, is_path }
import ./gap { Gap, Margin, Side, holds }
import ./sizing { Space, UsedMargins, around }
import ./style { Sides }
import ./units { BlockId, Length, Offset }

// Positions are from the page's top left corner, and y grows downward.
pub data Rect { x: Offset, y: Offset, width: Length, height: Length }

pub fn Rect.right(self) -> Int { @x + @width }
pub fn Rect.bottom(self) -> Int { @y + @height }

// Where one block ended up.
pub data Placed {
  name: Text,
  parent: BlockId?,

  // The outside of the border, and the inside of the padding.
  frame: Rect,
  content: Rect,

  margin: UsedMargins,
  border: Sides,
  padding: Sides,
}

// Where a block's edges are among the bands, and the first id after those of the blocks inside it.
pub data Links { top: Edge, bottom: Edge, end: BlockId }

pub type Layout {
  // Every block, by its id.
  pub readonly blocks: List<Placed>,

  // How far down the page the document reaches, with its outer margins. Content that overflows a
  // block's height doesn't count.
  pub readonly height: Length,

  links: List<Links>,
  flow: Flow,

  // The document that was laid out, with each leaf's height. Only claims can read it.
  rows: ProofOnly<List<Row>>,
}

internal fn Layout.new(
  take blocks: List<Placed>,
  take links: List<Links>,
  take flow: Flow,
  rows: ProofOnly<List<Row>>,
) -> Layout {
  Layout { blocks, height: max(flow.y, 0), links, flow, rows }
}

// Returns the first block that has this name.
pub fn Layout.find(self, name: Str) -> BlockId? { @blocks.find_where(block => block.name == name) }

// The margins that merged with a block's top margin, including that one.
pub fn Layout.gap_above(self, block: BlockId) -> read Gap {
  claim result.margins == @margins_at(@gap_of(block, :top))

  @gap_at(@links_of(block).top)
}

// The margins that merged with a block's bottom margin, including that one.
pub fn Layout.gap_below(self, block: BlockId) -> read Gap {
  claim result.margins == @margins_at(@gap_of(block, :bottom))

  @gap_at(@links_of(block).bottom)
}

// Accounts for the whole page from top to bottom. Each band starts where the one before it ends.
pub fn Layout.bands(self) -> List<Band> {
  claim is_path(result, 0, @foot())
  claim every band in result { @has_band(band) }

  var bands = List<Band>()
  for at, band in @flow.bands {
    invariant is_path(bands, 0, @flow.bands.get(at)?.top else @flow.y)

    if not band.is_blank() { bands.push(band) }
  }

  bands
}

// Accounts for the distance from the bottom of `upper` to the top of `lower`. If either is an empty
// block that lies inside a gap, only the part of the gap that's between them is included. Returns
// none unless `lower` comes after the end of `upper` in the document.
pub fn Layout.between(self, upper: BlockId, lower: BlockId) -> List<Band>? {
  spec start = @blocks.get(upper)?.frame.bottom() else 0
  spec end = @blocks.get(lower)?.frame.y else 0

  claim (result is not none) == @is_before(upper, lower)
  claim if @has_edges() and result is some(bands) { is_path(bands, start, end) }

  above = @links_of(upper)
  below = @links_of(lower)
  if lower < above.end { return none }

  (from, to) = (above.bottom, below.top)
  if not from.gap <= to.gap < @flow.bands.size { panic("bands are in document order") }

  var bands = List<Band>()
  for at in from.gap..to.gap + 1 {
    invariant if @has_edges() {
      is_path(
        bands,
        start,
        if at == from.gap { start } else if at > to.gap { end } else { @flow.bands[at].top },
      )
    }

    var band = if at == to.gap { @flow.bands[at].above(to.passed) } else { @flow.bands[at] }
    if at == from.gap { band = band.below(from.passed) }
    if not band.is_blank() { bands.push(band) }
  }

  bands
}

// Puts one of this layout's bands into words, as in "10 = card's top padding".
pub fn Layout.explain(self, band: Band) -> Text {
  (block, part) = match band.cause {
    :margins(gap) => return @explain_gap(gap)
    :rest_of_gap(gap, _) => {
      return "{band.size()} = {@reasons_for(gap)}, less the {gap.size() - band.size()} already passed"
    }
    :border(block, side) => (block, "{side.name} border")
    :padding(block, side) => (block, "{side.name} padding")
    :content(block) => (block, "content")
    :spare(block) => (block, if band.size() > 0 { "unfilled height" } else { "overflow" })
  }

  "{band.size()} = {@name_of(block)}'s {part}"
}

// Puts one of this layout's gaps into words. The margins that are responsible for it come first.
pub fn Layout.explain_gap(self, gap: Gap) -> Text { "{gap.size()} = {@reasons_for(gap)}" }

fn Layout.reasons_for(self, gap: Gap) -> Text {
  if gap.margins.is_empty() { return "no margins" }

  responsible = [gap.largest_positive, gap.most_negative].filter_map(margin => margin)
  absorbed = gap.margins.filter(margin => not responsible.has(margin))
  sum = @list_margins(responsible, " + ")
  if absorbed.is_empty() { sum } else { "{sum}, absorbing {@list_margins(absorbed, ", ")}" }
}

fn Layout.list_margins(self, margins: [Margin], separator: Str) -> Text {
  margins
    .map(margin => "{@name_of(margin.block)}'s {margin.side.name} margin ({margin.size})")
    .join(separator)
}

fn Layout.name_of(self, block: BlockId) -> Text {
  name = @blocks.get(block)?.name else not_in_layout(block)
  if name.is_empty() { "block {block}" } else { name }
}

fn Layout.links_of(self, block: BlockId) -> Links { @links.get(block) else not_in_layout(block) }

fn not_in_layout(block: BlockId) -> never { panic("this layout has no block {block}") }

fn Layout.gap_at(self, edge: Edge) -> read Gap {
  (@flow.bands.get(edge.gap) else panic("every gap was closed")).gap()
}

internal spec fn Layout.document(self) -> [Row] { @rows }

internal spec fn Layout.is_made_of(self, links: [Links], flow: Flow) -> Bool {
  @links == links and @flow == flow
}

internal spec fn Layout.foot(self) -> Int { @flow.y }

// Whether `lower` comes after the end of `upper`.
internal spec fn Layout.is_before(self, upper: Int, lower: Int) -> Bool {
  @links.get(upper) is some(links) and links.end <= lower
}

// Whether the edges of every block's frame are where its links say.
internal spec fn Layout.has_edges(self) -> Bool {
  opaque
  @links.size == @blocks.size and every id, block in @blocks { is_linked(@flow, block, @links[id]) }
}

internal spec fn Layout.has_band(self, band: Band) -> Bool { @flow.bands.has(band) }
internal spec fn Layout.position_of(self, band: Band) -> Int { @flow.bands.find(band) else -1 }
internal spec fn Layout.margins_at(self, gap: Int) -> [Margin] { @flow.margins_at(gap) }

// The position of the gap that a block's top or bottom margin is in.
internal spec fn Layout.gap_of(self, block: Int, side: Side) -> Int {
  links = @links.get(block) else return -1
  if side is :top { links.top.gap } else { links.bottom.gap }
}

// Whether each gap has the margins of the blocks whose edges are in it, and no others.
internal spec fn Layout.has_margins(self) -> Bool {
  opaque
  (every at in 0..=@flow.bands.size {
    every margin in @flow.margins_at(at) {
      is_margin_of(@blocks, margin) and @gap_of(margin.block, margin.side) == at
    }
  })
    and every id, block in @blocks {
      holds(@flow.margins_at(@gap_of(id, :top)), id, :top, block.margin.top)
        and holds(@flow.margins_at(@gap_of(id, :bottom)), id, :bottom, block.margin.bottom)
    }
}

pub spec fn is_margin_of(blocks: [Placed], margin: Margin) -> Bool {
  blocks.get(margin.block) is some(block)
    and margin.size == if margin.side is :top { block.margin.top } else { block.margin.bottom }
}

// Whether someone who reads the document meets the first edge before the second.
internal spec fn Layout.comes_before(self, a: Int, a_side: Side, b: Int, b_side: Side) -> Bool {
  match (a_side, b_side) {
    (:top, :top) => a < b
    (:top, :bottom) => not @is_before(b, a)
    (:bottom, :top) => @is_before(a, b)
    (:bottom, :bottom) => @is_before(a, b) or (b < a and not @is_before(b, a))
  }
}

// Whether padding, a border or a leaf's content is just inside one of a block's edges.
internal spec fn Layout.is_closed(self, id: Int, side: Side) -> Bool {
  block = @blocks.get(id) else return false
  match side {
    :top => block.border.top > 0 or block.padding.top > 0 or (@rows.get(id)?.leaf else 0) > 0
    :bottom => block.border.bottom > 0 or block.padding.bottom > 0
  }
}

// Whether the gaps are in document order, and a new one starts at each edge that's closed.
internal spec fn Layout.is_in_order(self) -> Bool {
  opaque
  every a in 0..@blocks.size {
    @links.get(a) is some(links) and a < links.end and every b in 0..@blocks.size {
      @is_ordered(a, :top, b, :top)
        and @is_ordered(a, :top, b, :bottom)
        and @is_ordered(a, :bottom, b, :top)
        and @is_ordered(a, :bottom, b, :bottom)
    }
  }
}

internal spec fn Layout.is_ordered(self, a: Int, a_side: Side, b: Int, b_side: Side) -> Bool {
  is_apart =
    (a_side is :top and @is_closed(a, :top)) or (b_side is :bottom and @is_closed(b, :bottom))
  if @comes_before(a, a_side, b, b_side) {
    @gap_of(a, a_side) + (if is_apart { 1 } else { 0 }) <= @gap_of(b, b_side)
  }
}

pub spec fn is_linked(flow: Flow, block: Placed, links: Links) -> Bool {
  flow.has_edge(links.top, block.frame.y)
    and flow.has_edge(links.bottom, block.frame.y + block.frame.height)
}

// Whether every block is where exact/document.stet says that it should be.
internal spec fn Layout.is_exact(self, page: Space) -> Bool {
  opaque

  claim if result { @blocks.size == @rows.size }

  @height == max(foot_of(@rows, page.room()).y(), 0)
    and @height == max(@flow.y, 0)
    and is_nested(@rows)
    and @blocks.size == @rows.size
    and @links.size == @rows.size
    and every id in 0..@rows.size { is_placed(@blocks[id], @links[id], @rows, id, page) }
}

pub spec fn is_placed(block: Placed, links: Links, rows: [Row], id: Int, page: Space) -> Bool {
  0 <= id < rows.size
    and block.name == rows[id].name
    and is_parent(rows, id, rows[id].depth, block.parent)
    and links.end == end_of(rows, id + 1, rows[id].depth)
    and lies_at(block, spot_of(rows, id, page.room()))
}

pub spec fn lies_at(block: Placed, spot: Spot) -> Bool {
  Placed { frame, content, margin, border, padding, .. } = block
  shape = spot.shape
  margin.around() == shape.margin
    and around(border) == shape.border
    and around(padding) == shape.padding
    and content.x == spot.x
    and content.y == spot.top + shape.above()
    and content.width == shape.width
    and content.height == spot.height
    and frame.x == spot.x - shape.before()
    and frame.y == spot.top
    and frame.width == shape.before() + shape.width + shape.after()
    and frame.height == shape.above() + spot.height + shape.below()
}
