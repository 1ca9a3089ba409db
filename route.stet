// Finds the way from one block down to another, out of columns and into them, and the bands on it.
// Nothing here recurses, since rows can be nested to any depth.

part of page

// A part of one lane.
data Stretch { lane: Size, from: Edge, to: Edge }

// The stretches that lead from the bottom of `upper` to the top of `lower`, which comes after it.
// Returns none if they're in different columns of one row.
fn Layout.route(self, upper: BlockId, lower: BlockId) -> List<Stretch>? {
  spec start = @blocks.get(upper)?.frame.bottom() else 0
  spec end = @blocks.get(lower)?.frame.y else 0

  claim if @has_lanes() and @is_before(upper, lower) {
    (result is none) == @are_side_by_side(upper, lower)
  }

  claim if @has_edges() and result is some(route) { @is_route(route, start, end) }

  var leaving = List<Stretch>()
  var lane = @links_of(upper).lane, from = @links_of(upper).bottom
  spec var left: Int = upper
  while @lane(lane).fork is some(fork) and @links_of(fork.column).end <= lower {
    invariant if @has_lanes() and @is_before(upper, lower) {
      @has_climbed(left, upper, lower) and @links.get(left)?.lane == lane
    }

    invariant if @has_edges() {
      @has_edge(lane, from, @y_of(lane, from)) and @is_route(leaving, start, @y_of(lane, from))
    }

    proof if @has_lanes() and @is_before(upper, lower) {
      climbs_out(self, left, upper, lower, fork)
    }

    if lower < @links_of(fork.row).end { return none }
    leaving.push(Stretch { lane, from, to: @lane(lane).flow.last_edge() })
    proof if @has_edges() { has_both_ends(self, lane) }
    from = @below_columns(fork)
    lane = @lane_around(lane, fork)
    spec left = fork.row
  }

  proof if @has_lanes() and @is_before(upper, lower) { stops_climbing(self, left, upper, lower) }

  // The way in is found backward, from `lower` out to the same lane.
  var entering = List<Stretch>()
  var inner = @links_of(lower).lane, to = @links_of(lower).top
  while inner != lane {
    invariant if @has_edges() {
      @has_edge(inner, to, @y_of(inner, to))
        and @is_route(entering.reversed(), @y_of(inner, to), end)
    }

    fork = @lane(inner).fork else panic("a lane that holds a block is around that block's own")
    stretch = Stretch { lane: inner, from: Edge { gap: 0, passed: 0 }, to }
    proof if @has_edges() {
      has_both_ends(self, inner)
      routes_join(self, [stretch], entering.reversed(), @top_of(stretch), @bottom_of(stretch), end)
    }

    entering.push(stretch)
    to = @above_columns(fork)
    inner = @lane_around(inner, fork)
  }

  middle = Stretch { lane, from, to }
  leaving + [middle] + entering.reversed()
}

// The lane that another branches off from.
fn Layout.lane_around(self, lane: Size, fork: Fork) -> Size {
  outer = @links_of(fork.row).lane
  if outer >= lane { panic("a row's lane comes before its columns'") }
  outer
}

// The top of a row's content, in the row's own lane.
fn Layout.above_columns(self, fork: Fork) -> Edge {
  claim if @has_edges() {
    every lane in @lanes {
      if lane.fork == fork { @has_edge(@links[fork.row].lane, result, lane.flow.start) }
    }
  }

  row = @links_of(fork.row)
  band = fork.band else return row.top
  gap = Size.of(band - 1) else panic("a gap is closed before a row's columns")
  Edge { gap, passed: @gap_at(row.lane, gap).margins.size }
}

// The bottom of that content.
fn Layout.below_columns(self, fork: Fork) -> Edge {
  claim if @has_edges() {
    every lane in @lanes {
      if lane.fork == fork { @has_edge(@links[fork.row].lane, result, lane.flow.y) }
    }
  }

  band = fork.band else return @links_of(fork.row).bottom
  Edge { gap: Size.of(band + 1) else panic("a gap follows a row's columns"), passed: 0 }
}

fn Layout.bands_along(self, stretch: Stretch) -> List<Band> {
  spec start = @top_of(stretch)
  spec end = @bottom_of(stretch)

  claim if @has_edges() and @has_stretch(stretch) { is_path(result, start, end) }
  claim if @has_edges() { @covers(result, stretch) }

  Stretch { lane, from, to } = stretch
  flow = @lane(lane).flow
  if not from.gap <= to.gap < flow.bands.size { panic("bands are in document order") }

  var bands = List<Band>()
  for at in from.gap..to.gap + 1 {
    invariant if @has_edges() and @has_stretch(stretch) {
      is_path(
        bands,
        start,
        if at == from.gap { start } else if at > to.gap { end } else { @lanes[lane].flow.y_at(at) },
      )
    }

    invariant if @has_edges() {
      every done in from.gap..at { @includes(bands, stretch, done) }
    }

    if @tallest.get((lane, at)) is some(column) {
      more = @bands_of_lane(column)
      proof {
        paths_join(bands, more, start, @lanes[lane].flow.y_at(at), @lanes[lane].flow.y_at(at + 1))
        stays_covered(self, bands, more)
      }

      bands.append(more)
      continue
    }

    var band = if at == to.gap { flow.bands[at].above(to.passed) } else { flow.bands[at] }
    if at == from.gap { band = band.below(from.passed) }
    proof stays_covered(self, bands, [band])
    if not band.has_nothing_to_name() { bands.push(band) }
  }

  bands
}

// All of a lane's bands, with each row's replaced by those of its tallest column.
fn Layout.bands_of_lane(self, outermost: Size) -> List<Band> {
  proved require outermost < @lanes.size
  claim terminates
  claim never panics
  claim every band in result { @has_band(band) }
  claim if @has_edges() { result == @rest_of(outermost, 0) }
  claim if @has_edges() and @lanes.get(outermost)?.flow is some(flow) {
    is_path(result, flow.start, flow.y)
  }

  proof if @has_edges() { rest_is_path(self, outermost, 0) }
  var bands = List<Band>()

  // Each lane that's been started, and the position of its next band. The innermost is last.
  var waiting: List<(Size, Size)> = [(outermost, 0)]
  while waiting.pop() is some((lane, at)) {
    invariant every each in bands { @has_band(each) }
    invariant if @has_edges() { bands + @still_to_follow(waiting) == @rest_of(outermost, 0) }
    invariant every next in waiting { next.0 < @lanes.size }
    decreases @steps_left(waiting)

    band = @lane(lane).flow.bands.get(at) else continue
    spec others = waiting
    waiting.push((lane, at + 1))
    prove @still_to_follow(waiting) == @rest_of(lane, at + 1) + @still_to_follow(others)
    prove @steps_left(waiting) == @steps_from(lane, at + 1) + @steps_left(others)
    if @tallest.get((lane, at)) is some(column) {
      waiting.push((column, 0))
    } else if not band.has_nothing_to_name() {
      bands.push(band)
    }
  }

  bands
}
