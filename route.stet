// Finds the way from one block down to another, out of columns and into them, and the bands on it.
// Nothing here recurses, since rows can be nested to any depth.

part of page

// A part of one lane.
data Stretch { lane: Size, from: Edge, to: Edge }

// The stretches that lead from the bottom of `upper` to the top of `lower`, which comes after it.
// Returns none if they're in different columns of one row.
fn Layout.route(self, upper: BlockId, lower: BlockId) -> List<Stretch>? {
  var leaving = List<Stretch>()
  var lane = @links_of(upper).lane, from = @links_of(upper).bottom
  while @lane(lane).fork is some(fork) and @links_of(fork.column).end <= lower {
    row = @links_of(fork.row)
    if lower < row.end { return none }
    leaving.push(Stretch { lane, from, to: @lane(lane).flow.last_edge() })
    lane = row.lane
    from = @below_columns(fork)
  }

  // The way in is found backward, from `lower` out to the same lane.
  var entering = List<Stretch>()
  var inner = @links_of(lower).lane, to = @links_of(lower).top
  while inner != lane {
    fork = @lane(inner).fork else panic("a lane that holds a block is around that block's own")
    entering.push(Stretch { lane: inner, from: Edge { gap: 0, passed: 0 }, to })
    inner = @links_of(fork.row).lane
    to = @above_columns(fork)
  }

  leaving + [Stretch { lane, from, to }] + entering.reversed()
}

// The top of a row's content, in the row's own lane.
fn Layout.above_columns(self, fork: Fork) -> Edge {
  row = @links_of(fork.row)
  band = fork.band else return row.top
  gap = Size.of(band - 1) else panic("a gap is closed before a row's columns")
  Edge { gap, passed: @gap_at(row.lane, gap).margins.size }
}

// The bottom of that content.
fn Layout.below_columns(self, fork: Fork) -> Edge {
  band = fork.band else return @links_of(fork.row).bottom
  Edge { gap: Size.of(band + 1) else panic("a gap follows a row's columns"), passed: 0 }
}

fn Layout.bands_along(self, stretch: Stretch) -> List<Band> {
  Stretch { lane, from, to } = stretch
  flow = @lane(lane).flow
  if not from.gap <= to.gap < flow.bands.size { panic("bands are in document order") }

  var bands = List<Band>()
  for at in from.gap..to.gap + 1 {
    if @tallest.get((lane, at)) is some(column) {
      bands.append(@bands_of_lane(column))
      continue
    }

    var band = if at == to.gap { flow.bands[at].above(to.passed) } else { flow.bands[at] }
    if at == from.gap { band = band.below(from.passed) }
    if not band.is_blank() { bands.push(band) }
  }

  bands
}

// All of a lane's bands, with each row's replaced by those of its tallest column.
fn Layout.bands_of_lane(self, outermost: Size) -> List<Band> {
  var bands = List<Band>()

  // Each lane that's been started, and the position of its next band. The innermost is last.
  var waiting: List<(Size, Size)> = [(outermost, 0)]
  while waiting.pop() is some((lane, at)) {
    band = @lane(lane).flow.bands.get(at) else continue
    waiting.push((lane, at + 1))
    if @tallest.get((lane, at)) is some(column) {
      waiting.push((column, 0))
    } else if not band.is_blank() {
      bands.push(band)
    }
  }

  bands
}
