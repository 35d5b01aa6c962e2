# Notes

## Open questions about the spec
- **What is a reversed street?** Taken to be one whose lines were drawn against the direction of
  its ranges, in some blocks or in all. Reversing a line swaps its sides and its order. A street
  whose ranges were dealt out to its blocks from the wrong end isn't recognized as one mistake: its
  houses are listed one by one, as being on the wrong block, and a middle block may be named for
  reversal by itself. Should that count as a reversed street too?
- **How many is "many"?** Taken to be two. One misplaced house is no reason to redraw a street.
  Addresses with one number, such as the units of a building, count as one house.
- **Should a block's neighbors have a say in its reversal?** Only through its run. So two strays, each
  alone on one of two joined blocks, get both blocks reversed, and a backward block with no houses is left as it is. Asking for two houses a block would stop the
  first, but would miss a backward country road with one house to a block.
- **Is each unit of a building an error?** Taken to be yes, and a reversal has to lower that count
  too. So a backward block goes unnamed if a large building on it only looks right because the line
  is backward. Counting houses alone would mend that, but a reversal could then lengthen the list.
- **When do two stretches conflict?** Taken to be when they would give the house a different block,
  a different side or different neighbors. So a house exactly abreast of the joint between two
  blocks is ambiguous, even if one of them has its number.
- **Do blocks that nearly meet make a bend?** Taken to be no: they have to share a point. If they
  miss by one unit at a sharp bend, each has a dead end, and a correct house past the tip can be
  listed as on the wrong side. Joining them would need a tolerance.
- **Can a house be too far from its street?** Taken to be no. A point that's miles off passes if its
  nearest place has the right block, side and order. A limit would need the grid's scale.

## Rules that must always hold
1. A house is matched to the nearest place on its own street. Nothing is rounded, and no place that
   is just as near is overlooked.
2. Left and right are exact, even beside a sharp bend.
3. A house that is equally near two conflicting stretches is called ambiguous. It is never guessed
   at, and never counted as an error.
4. A reversal is suggested only if it leaves that street with fewer errors, and at fewer houses. No
   line is named unless its own run of joined blocks gains two houses.
5. A house on a side whose range doesn't have its number is never passed as correct, and one on a
   side whose range has it is never sent to another side or block.
6. The houses that pass are in order along their side of the block. A building counts as one house
   in deciding who is out of order, however many units it has.
7. Every address is accounted for once, and the order of the rows changes no verdict.

## Other rules
- Street names match whatever their case and spacing. "St" and "Street" are different, and two
  streets with one name are treated as one. Accents and zero-width characters count, and Turkish ı
  doesn't match I.
- A house number may end in one letter or " 1/2". Only its digits count, so 12A and 12B may stand in
  either order. Any other form, such as 12-14, is bad input.
- The first bad row stops the run, with its file and line, and no list is printed. A block id that's
  repeated within a street is bad input. So is a second column with the name of one that's read, and
  a row with more or fewer cells than the header. Blank rows are skipped, whatever their width.
- A file that isn't UTF-8 is refused as a whole, with no line.
- Order is compared within one side of one block, among the houses whose numbers belong there.
  Houses with the same nearest place may be in any order.
- The number that's named beside "out of order" is that of the first house along the line that should
  come after it but stands before it. If there's none, it's that of the last that should come before
  it but stands after it. That house may be listed too.
- Past a dead end, the side is that of the last segment's line. Where three or more segments meet,
  one with others on both sides of it does the same, and one with others on just one side puts the
  house on its other side.
- If a house's nearest places tie without conflict, the first along the line is the one that's shown.
- A block that ends where it starts has both of its ends at that point. So a house that's nearest
  there is ambiguous if another stands on its side of the block.
- Ranges may overlap. A house is at home on any side whose range has its number.
- The blocks to reverse are named in the order of the streets file, whichever runs they're in.
- The list is in order of street name and then house number, with unknown streets last.
- In CSV, a cell that a spreadsheet would run as a formula gets a ' before it.
