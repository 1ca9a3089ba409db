# Notes

## Open questions
SPEC.md is a short brief. Where it's silent, this package follows CSS 2.1's normal flow, apart from
the first two cases here. Each says what was decided.

- **Does a last child's bottom margin escape if negative margins pull the child above its parent's
  top?** No. The parent's height stops at 0, so the two bottom edges don't touch, and the margin is
  cut off. A block holds two lines of 10, and the second has margins of -20 and 30: the next block
  is at 30. With -21, it's at 0. CSS would still merge the margin, and put it at 30.
- **Does it escape a block that has a height limit?** Only if the limit changes nothing. When a
  minimum or a maximum sets the height, the child's margin stays inside and adds nothing to the
  height. So raising a minimum can move what follows up: around a line of 40 with a bottom margin of
  30, a minimum of 40 puts the next block at 70, and one of 41 puts it at 41. The alternative is to
  merge the margin whenever `height` is `:auto`.
- **Is a block with a height or a minimum height "empty"?** Not unless that comes to 0. A block is
  empty when it has no height, no padding or border above or below, and only empty blocks inside. A
  leaf that measures 0 counts as nothing inside.
- **Can padding and borders make a block larger than its maximum?** Yes, with `:border_box`. They
  never shrink, so for rule 6 they count as a minimum.
- **Does padding that rounds to 0 keep margins apart?** No, so on a narrow page, margins can merge
  through a small percentage. The alternative is to round padding up to 1.
- **What unit are lengths in?** Whole numbers of whatever unit the caller likes, so that sums are
  exact.

## Rules that must always hold
1. Merged margins equal the largest positive one plus the most negative one.
2. Margins never merge through padding or a border.
3. Inserting an empty block with no margins, padding or border moves nothing else.
4. Every gap is explained: what's named for it adds up to exactly the distance that I see.
5. A block's margins, borders, padding and content fill its parent's width exactly.
6. A block is never smaller than its minimum, nor larger than its maximum unless the minimum is
   larger still.
7. No document crashes my program, however deep or large it is. It's laid out, or I get an error
   that names the block.

## Other rules
- Percentages round toward 0.
- A percentage that comes to more than `max_length` is refused, even on a maximum or a right margin
  that would have had no effect.
- If margins tie for largest or most negative, the first in the document is named.
- An empty block lies inside the gap that its margins are in, after all the margins that come before
  its bottom one. If its top margin merges with its parent's, it lies at its parent's top instead.
- A centered block that leaves an odd unit over has it on its right.
- A last child's margin that sticks out of a block's height is explained as cut off, and not as an
  overflow. So is a negative one, as far as it ends above both the child and the block's bottom.
