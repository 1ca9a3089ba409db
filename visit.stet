// What the walk notes about each block, as it enters it and as it leaves it.

part of walk

// A block that has been entered.
type Visit {
  name: Text,
  parent: BlockId?,
  sizes: Sizes,
  spacing: Length,
  content_x: Offset,
  lane: Size,
  stage: Stage,
}

// Whether a block is stacked or is a column, and whether it has been left.
//
// A stacked block, which may be a row, is in its parent's flow. Its Edge is where that flow was
// just before its top margin. A column has no such edge and no Span, as its row decides its place.
type Stage =
  | open_stacked(Edge)
  | left_stacked(Edge, Span, Ending)
  | open_column(Align)
  | left_column(Align, Ending)

// Where all that a block holds ends: in its lane's flow, and as the first id after it.
data Ending { inner_end: Edge, end: BlockId }

fn Visit.ending(self) -> Ending? {
  match @stage {
    :left_stacked(_, _, ending) | :left_column(_, ending) => ending
    :open_stacked(_) | :open_column(_) => none
  }
}

// The rest only reads a stage for claims.
spec fn Visit.is_column(self) -> Bool { @stage is :open_column(_) | :left_column(_, _) }
spec fn Visit.is_stacked(self) -> Bool { not @is_column() }
spec fn Visit.is_open(self) -> Bool { @stage is :open_stacked(_) | :open_column(_) }
spec fn Visit.is_left(self) -> Bool { not @is_open() }

spec fn Visit.align(self) -> Align? {
  if @stage is :open_column(align) | :left_column(align, _) { align } else { none }
}

spec fn Visit.start(self) -> Edge? {
  if @stage is :open_stacked(start) | :left_stacked(start, _, _) { start } else { none }
}

spec fn Visit.span(self) -> Span? {
  if @stage is :left_stacked(_, span, _) { span } else { none }
}

// Whether a stacked block has been left, and isn't empty.
spec fn Visit.is_nonempty(self) -> Bool {
  @span() is some(span) and span.top_edge != span.bottom_edge
}

// The gaps that a stacked block's top and bottom margins are in, or else -1.
spec fn Visit.gap_above(self) -> Int { @start()?.gap else -1 }
spec fn Visit.gap_below(self) -> Int { @span()?.bottom_edge.gap else -1 }
