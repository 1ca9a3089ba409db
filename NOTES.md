# Notes

## Rules that must always hold
1. Merged margins equal the largest positive one plus the most negative one.
2. Margins never merge through padding or a border.
3. Inserting an empty block with no margins, padding or border moves nothing else, and changes none
   of the canvas's edges. If its style is `Style {}`, it never gets a document refused, except that
   an empty row's columns have to start within the limit. Adding a column doesn't count as inserting
   a block.
4. Every gap is explained: what's named for it, spacings included, adds up to exactly the distance
   that I see. There's no gap between two columns of one row, or between the blocks in them.
5. A block's margins, borders, padding and content fill its parent's width exactly. A row's columns
   do that together, and lie edge to edge.
6. A block is never smaller than its minimum, nor larger than its maximum unless the minimum is
   larger still.
7. No document crashes my program, however deep or large it is. It's laid out, or I get an error
   that names the block. Comparing two with `equals` always gives an answer.
8. No content changes any column's width.
9. Each leaf is measured once, in document order, and time stays nearly in proportion to the number
   of blocks, however wide or deeply nested the rows are.
10. A spacing changes no block's width, and moves nothing sideways.
11. No frame that has a height, and no leaf's content, lies outside the canvas's four edges, and
    they're no further out than that and the page need.

## Other rules
Where nothing else is said, stacked blocks follow CSS 2.1's normal flow.

- If negative margins pull a last child above its parent's top, the parent's height stops at 0 and
  the child's bottom margin is cut off. CSS would still merge it.
- A last child's bottom margin only escapes a block with a height limit if the limit changes
  nothing. Otherwise it stays inside and adds nothing to the height, so raising a minimum can move
  what follows up.
- Padding and borders never shrink, so with `:border_box` they count as a minimum for rule 6.
- Padding that rounds to 0 doesn't keep margins apart.
- Lengths are whole numbers of whatever unit the caller likes.
- Percentages round toward 0.
- A percentage that comes to more than `max_length` is refused, even on a maximum or a right margin
  that would have had no effect.
- If margins tie for largest or most negative, the first in the document is named.
- A centered block that leaves an odd unit over has it on its right.
- A last child's margin that sticks out of a block's height is explained as cut off, and not as an
  overflow. So is a negative one, as far as it ends above both the child and the block's bottom.

### Spacing
- A group or a column puts exactly one spacing between each block that it directly holds that isn't
  empty and the next such block, and none anywhere else. It isn't inherited, and has no effect on a
  leaf or a row.
- A spacing is one more positive margin in its gap, right after the upper block's bottom margin. It
  counts toward heights, alignment and `max_length` as they do.
- It's named as the group's, and is no part of the margins that are reported for any block.
- Empty blocks between two others lie below the spacing, whatever their margins, and those merge as
  usual. A block that hides content under a height of 0 isn't empty, so it's spaced.

### Rows
- A row is sized as any block is, and is the parent for its columns' percentages.
- A column with a fixed or percentage width gets it, within its limits, even with nothing in it.
- Automatic columns share what's left after those and all the columns' side margins, borders and
  padding. Each gets the same content width, held within its own limits: the largest that fits, or 0
  if none does. Odd units go one each, from the left, to the columns that a larger share would
  widen.
- Side margins never merge, and a column's automatic margins are 0. The last column's right margin
  is whatever is left, and is negative if the columns stick out.
- A row's top and bottom margins merge as any block's do, and through it if it's empty. A column's
  merge with nothing. Those inside a column stay inside it, and count toward its height.
- Every column starts at the top of the row's content, after its own top margin. A row's automatic
  height is that of its tallest column with its margins, within the row's limits.
- A column with an automatic height then grows, up to its maximum, until with its margins it fills
  the row. It never shrinks, and percentage heights inside it still count as automatic.
- A column sets its content, margins included, at its top, middle or bottom. In the middle, an odd
  unit goes below. Content that doesn't fit starts at the top.
- An explanation that passes a whole row follows the column that was tallest before any grew,
  counting its margins, and the leftmost in a tie.
- Room above or below a column's content is that column's unfilled height. What a column leaves of
  its row, or sticks out of it, is explained as for any last child.
- A row with no columns is laid out as a group with no children.
- A negative margin under a column's last block is cut off, as in any block, and isn't part of the
  unfilled height. A line of 40 with a bottom margin of -10, in a column that's 60 high, leaves 10
  cut off and 20 unfilled.
- Content that negative margins make less than 0 high is aligned by that negative height. At a
  column's bottom, its last margin still ends at the bottom.
- An explanation that passes an empty row is the one gap that it lies in, and doesn't name the
  margins inside. One that starts or ends inside the row does.
- How far a column's content reaches from its own start counts as a size. Beyond `max_length` it's
  refused, even if negative margins would keep it all within the limit on the page.
