# Notes

## Rules that must always hold
1. Merged margins equal the largest positive one plus the most negative one.
2. Margins never merge through padding or a border.
3. Inserting an empty block with no margins, padding or border moves nothing else, and changes none
   of the canvas's edges. If its style is `Style {}`, it never gets a document refused, except that
   an empty row's columns have to start within the limit. Adding a column doesn't count as inserting
   a block.
4. Every gap is explained: what's named for it, spacings included, adds up to exactly the distance
   that I see. There's no gap between two columns of one row, or between the blocks in them.
5. A block's margins, borders, padding and content fill its parent's width exactly. A row's columns
   do that together, and lie edge to edge.
6. A block is never smaller than its minimum, nor larger than its maximum unless the minimum is
   larger still. Padding and borders never shrink, so with `:border_box` they count as a minimum.
7. No document crashes my program, however deep or large it is. It's laid out, or I get an error
   that names the block. Comparing two with `equals` always gives an answer.
8. No content changes any column's width.
9. Each leaf is measured once, in document order, and time stays nearly in proportion to the number
   of blocks, however wide or deeply nested the rows are.
10. A spacing changes no block's width, and moves nothing sideways.
11. No frame that has a height, and no leaf's content, lies outside the canvas's four edges, and
    they're no further out than that and the page need.

## Other rules
Where neither README.md nor this page says otherwise, stacked blocks follow CSS 2.1's normal flow.

- Percentages round toward 0, and padding that rounds to 0 doesn't keep margins apart.
- A centered block that leaves an odd unit over has it on its right.
- If margins tie for largest or most negative, the first in the document is named.
- A last child's bottom margin only escapes a block with a height limit if the limit changes
  nothing. Otherwise it stays inside and adds nothing to the height, so raising a minimum can move
  what follows up.
- If negative margins pull a last child above its parent's top, the parent's height stops at 0 and
  the child's bottom margin is cut off. CSS would still merge it.
- A last child's margin that sticks out of a block or a column is explained as cut off, and not as
  an overflow or unfilled height. So is a negative one, as far as it ends above both the child and
  the bottom. A line of 40 with a bottom margin of -10, in a column that's 60 high, leaves 10 cut
  off and 20 unfilled.

### Rows
- A row is the parent for its columns' percentages. With no columns, it's laid out as a group with
  no children.
- Automatic columns share what's left after the other columns and all the side margins, borders and
  padding. Each gets the same content width, held within its own limits: the largest that fits, or 0
  if none does. Odd units go one each, from the left, to the columns that a larger share would
  widen.
- Side margins never merge, and a column's automatic margins are 0. The last column's right margin
  is whatever is left, and is negative if the columns stick out.
- A column with an automatic height grows until with its margins it fills the row, or it reaches its
  maximum. Percentage heights inside it still count as automatic.
- A column's content is aligned with its margins, and in the middle an odd unit goes below. Content
  that doesn't fit starts at the top. If negative margins make it less than 0 high, it's aligned by
  that height, so at the bottom its last margin still ends at the column's bottom.
- Room above or below a column's content is explained as the column's unfilled height. What a column
  leaves of its row, or sticks out of it, is explained as if it were the row's last child.
