# Reviews

## 2027-01-08, after spacing (at d4ecbee)
**No bug found.** All of this was tried from a separate program that added the package with
`stet add`.

- 120,000 random documents were run, with rows, spacings, many empty blocks and ties, and a third of
  them with lengths near the limit. Of those, 22,414 were refused, all of them from that third. The
  rest agreed with a new model of NOTES.md's rules on every frame, the page's height, and the order
  and widths of the calls to `measure`.
- `between` was called for every pair of blocks in those. It never panicked, and was none just where
  it should be. The numbers in the words of its 2 million answers added up to each distance.
- Inserting an empty row with empty columns moved nothing, in 20,000 more documents.
- Lists, tables, nested rows and huge gaps, of up to 4 million blocks, were laid out in about two
  seconds at most, and in proportion to their size.
- README.md's three examples print what it says, and the demo and test/large.stet run. A failure of
  `measure` is passed on, and a negative height is refused.

### For the owner to decide
README.md or NOTES.md allows each of these, but each could hurt a user.

1. **An empty block that has a margin can put a spacing outside its list.** Take p, and then a list
   with a spacing of 8 that holds e (0 high, bottom margin 1) and a. The list, e and a are all at
   y 18, and from p to e is "8 = list's spacing (8), absorbing e's bottom margin (1)". The ticket
   says that there's none above the first block. With e last, in a list with padding of 12, there's
   12 above a and 20 below it, which is what the ticket set out to cure. Mail often ends with an
   empty paragraph that has margins. This is NOTES.md's second open question.
2. **`between` is slow in a long run of empty blocks that have margins.** Calling it for each
   neighbor among 30,000 took 11 to 12 seconds, and about 20 if their group has a spacing. Laying
   them out takes about 10 ms. Each call copies the whole gap, so a stranger's mail could stall a
   viewer that explains its blocks in that way.
3. **Raising a minimum height can move what follows up.** A group holds a (10 high, bottom margin
   30), and q follows it. If the group's minimum height is 10, q is at y 40. If 11, it's at 11.
4. **`==` on two very deep trees ends the program.** It worked at a million levels, and ran out of
   stack at two million. Copying and laying out that tree both worked. Rule 7 says that no document
   crashes the program.
5. **A `:too_large` error can name an ordinary block.** Take a (10 high), e (0 high, top margin
   10^15), another empty block, and b (10 high). The error names b, though the margin is e's.
