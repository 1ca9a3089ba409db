// Merges margins that touch, and remembers which of them decided the result.

must only panic explicitly

import ./units { BlockId, Offset }

pub type Side = top | bottom

// A `spacing` is the margin that a group or a column puts between two of the blocks that it holds.
pub type MarginSide = top | bottom | spacing

// One block's top or bottom margin, with any percentage resolved, or its spacing.
pub data Margin { block: BlockId, side: MarginSide, size: Offset }

// Vertical margins that have merged into one.
pub type Gap {
  // The margins in document order. Those of 0 are left out, since they explain nothing.
  pub readonly margins: List<Margin> = [],

  // The two margins that are responsible for the gap's size. If several tie, it's the first.
  pub readonly largest_positive: Margin? = none,
  pub readonly most_negative: Margin? = none,
}
  claim every margin in @margins { margin.size != 0 }
  claim if @largest_positive is some(margin) { margin.size > 0 and @margins.has(margin) }
  claim if @most_negative is some(margin) { margin.size < 0 and @margins.has(margin) }
  claim every margin in @margins {
    (@most_negative?.size else 0) <= margin.size <= (@largest_positive?.size else 0)
  }

Gap is Equal

fn size_of(margin: Margin?) -> Offset { margin?.size else 0 }

pub fn Gap.new() -> Gap { Gap {} }

// The distance that the margins make together. It's negative if they make blocks overlap.
pub fn Gap.size(self) -> Offset {
  claim result == merged_size(@margins)

  size_of(@largest_positive) + size_of(@most_negative)
}

// The size that it would have with one more margin.
internal fn Gap.size_with(self, margin: Margin) -> Offset {
  claim result == merged_size(@margins + [margin])

  max(size_of(@largest_positive), margin.size) + min(size_of(@most_negative), margin.size)
}

internal fn Gap.add(edit self, margin: Margin) {
  claim if margin.size == 0 {
    identical(self, old self)
  } else {
    @margins == old @margins + [margin]
  }

  if margin.size == 0 { return }
  @margins.push(margin)
  if margin.size > size_of(@largest_positive) { @largest_positive = margin }
  if margin.size < size_of(@most_negative) { @most_negative = margin }
}

// Adds a positive margin that comes after only the first `passed` of those that have merged.
internal fn Gap.insert(edit self, passed: Size, margin: Margin) {
  proved require passed <= @margins.size and margin.size > 0
  claim @margins == inserted(old @margins, passed, margin)

  is_first_largest = margin.size >= size_of(@largest_positive)
    and @margins[..passed].all(earlier => earlier.size < margin.size)
  @margins.insert(passed, margin)
  if is_first_largest { @largest_positive = margin }
}

// The gap as it was when only its first `count` margins had merged.
internal fn Gap.first(self, count: Size) -> Gap {
  claim count <= @margins.size and result.margins == @margins[..count]

  if count > @margins.size { panic("a gap has all the margins that were passed in it") }
  var gap = Gap.new()
  for margin in @margins[..count] { gap.add(margin) }
  gap
}

// Merged margins equal the largest positive one plus the most negative one.
pub spec fn merged_size(margins: [Margin]) -> Int { highest(margins) + lowest(margins) }

pub spec fn inserted(margins: [Margin], at: Int, margin: Margin) -> [Margin] {
  claim every each in margins { result.has(each) }
  claim every each in result { each == margin or margins.has(each) }
  claim result.has(margin) or not 0 <= at <= margins.size

  if 0 <= at <= margins.size { margins[..at] + [margin] + margins[at..] } else { margins }
}

pub spec fn sizes_in(margins: [Margin]) -> [Int] { margins.map(margin => Int(margin.size)) }

// What a gap lists for a block's margin.
pub spec fn named(block: BlockId, side: MarginSide, size: Offset) -> [Margin] {
  if size == 0 { [] } else { [Margin { block, side, size }] }
}

// Whether a gap's margins include a block's, unless that's 0.
pub spec fn includes(margins: [Margin], block: BlockId, side: MarginSide, size: Offset) -> Bool {
  size == 0 or margins.has(Margin { block, side, size })
}

pub spec fn highest(margins: [Margin]) -> Int {
  claim result >= 0 and every margin in margins { margin.size <= result }
  claim result == 0 or any margin in margins { margin.size == result }

  last = margins.last() else return 0
  max(highest(margins[..margins.size - 1]), last.size)
}

pub spec fn lowest(margins: [Margin]) -> Int {
  claim result <= 0 and every margin in margins { margin.size >= result }
  claim result == 0 or any margin in margins { margin.size == result }

  last = margins.last() else return 0
  min(lowest(margins[..margins.size - 1]), last.size)
}
