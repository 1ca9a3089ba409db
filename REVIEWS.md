# Reviews

## 2027-01-08, after spacing (at d4ecbee)
**No bug found.** All of this was tried from a separate program that added the package with
`stet add`.

- 120,000 random documents were run, with rows, spacings, many empty blocks and ties, and a third of
  them with lengths near the limit. Of those, 22,414 were refused, all of them from that third. The
  rest agreed with a new model of NOTES.md's rules on every frame, the page's height, and the order
  and widths of the calls to `measure`.
- `between` was called for every pair of blocks in those. It never panicked, and was none just where
  it should be. The numbers in the words of its 2 million answers added up to each distance.
- Inserting an empty row with empty columns moved nothing, in 20,000 more documents.
- Lists, tables, nested rows and huge gaps, of up to 4 million blocks, were laid out in about two
  seconds at most, and in proportion to their size.
- README.md's three examples print what it says, and the demo and test/large.stet run. A failure of
  `measure` is passed on, and a negative height is refused.

### For the owner to decide
README.md or NOTES.md allows each of these, but each could hurt a user.

1. **An empty block that has a margin can put a spacing outside its list.** Take p, and then a list
   with a spacing of 8 that holds e (0 high, bottom margin 1) and a. The list, e and a are all at
   y 18, and from p to e is "8 = list's spacing (8), absorbing e's bottom margin (1)". The ticket
   says that there's none above the first block. With e last, in a list with padding of 12, there's
   12 above a and 20 below it, which is what the ticket set out to cure. Mail often ends with an
   empty paragraph that has margins. This is NOTES.md's second open question.
2. **`between` is slow in a long run of empty blocks that have margins.** Calling it for each
   neighbor among 30,000 took 11 to 12 seconds, and about 20 if their group has a spacing. Laying
   them out takes about 10 ms. Each call copies the whole gap, so a stranger's mail could stall a
   viewer that explains its blocks in that way.
3. **Raising a minimum height can move what follows up.** A group holds a (10 high, bottom margin
   30), and q follows it. If the group's minimum height is 10, q is at y 40. If 11, it's at 11.
4. **`==` on two very deep trees ends the program.** It worked at a million levels, and ran out of
   stack at two million. Copying and laying out that tree both worked. Rule 7 says that no document
   crashes the program.
5. **A `:too_large` error can name an ordinary block.** Take a (10 high), e (0 high, top margin
   10^15), another empty block, and b (10 high). The error names b, though the margin is e's.

## 2027-01-08, a second look (at 17f0e8d)
**No bug found.** The last review checked frames and totals, so this one checked what the
explanations say, and other ways of calling the package. It too used a separate program.

- 99,000 random documents, with rows, spacings, percentages, empty blocks and many ties, were
  compared with a new model in Python, written from NOTES.md after reading the code. They agreed on
  both rectangles and the margins of every block, and on the order of each gap's margins. They also
  agreed word for word on `bands()` and on 4.2 million answers from `between`. That covers whose
  each band is, which margin wins a tie, and which column is followed.
- Leaves that can't be copied, a leaf of 100 MB, a `measure` that prints, changes things or lays out
  another document, and heights at both ends of an Int all behaved as README.md says.
- Trees 500,000 groups or rows deep were laid out, copied, refused at their deepest leaf, and laid
  out in two tasks at once, in a plain build and a development one. As JavaScript and as Wasm,
  100,000 nested groups and 50,000 nested rows were laid out.
- With 200,000 blocks, `between` for each neighbor in a list, a table or nested rows took under
  0.1 s, and so did `gap_above` for each block in one huge gap. A name of a megabyte on their parent
  didn't slow the layout. A million blocks took at most 1.7 GB, with rows or without.

### For the owner to decide
These are in addition to the five above.

1. **NOTES.md has two rules for an empty row, and they disagree about a hidden column.** Take p (10
   high, bottom margin 20), a row, and q (top margin 15). The row's one column has a maximum height
   of 0, and holds a leaf 10 high, as a mail's hidden preview text might. Row and column are both 0
   high, so the rule under "Rows" makes the row empty, with q at y 30. The program puts q at 45,
   since the row has more than empty blocks inside. That's the rule for any block, and what the
   ticket for rows asked for, so it's the line under "Rows" that looks wrong.
2. **A hidden block is spaced.** A list with a spacing of 8 holds h (measured as 10, with a maximum
   height of 0) and a. h is 0 high and has no margins, but it isn't empty, so a is at y 8, and the
   list seems to have a spacing above its first block.
3. **The page's `height` can leave out blocks that are in plain view.** If the only leaf is 10 high
   with a bottom margin of -30, `height` is 0, and `bands()` add up to -20. If a (100 high) is
   followed by b (10 high, top margin -100), `height` is 10. A viewer that sizes its canvas by
   `height`, as the demo does, has no room for the rest.
4. **An inner document's error can pass for the outer one's.** README.md warns of this. The compiler
   refuses a `catch e` right on such a call, but accepts one a function further out. There, a
   document of two blocks failed with "block 3 (z)", and looking up that id ended the program.
5. **`==` on trees runs out of stack far sooner as JavaScript or Wasm.** It worked at 1,000 levels,
   and stopped at 3,000, which a stranger's mail could reach. README.md gives only the figure for a
   native build, of over a million.
