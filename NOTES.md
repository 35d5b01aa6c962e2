# Notes

## Open questions about the spec
None.

## Rules that must always hold
1. A house is matched to the nearest place on its own street. Nothing is rounded, and no place that
   is just as near is overlooked.
2. Left and right are exact, even beside a sharp bend.
3. A house that is equally near two conflicting stretches is called ambiguous. It is never guessed
   at, and never counted as an error.
4. A street is reversed or repaired only if it gains two: two fewer errors, and two fewer house
   numbers with an error. No line is reversed and no ranges are swapped unless that block's own run of
   joined blocks gains two.
5. A house on a side whose range doesn't have its number is never passed as correct, and one on a
   side whose range has it is never sent to another side or block.
6. The houses that pass are in order along their side of the block. A building counts as one house
   in deciding who is out of order, however many units it has.
7. Every address is accounted for once, and the order of the rows changes no repair or verdict.
8. No repair drops a number from its block's ranges, or makes a new overlap.
9. Checking the repaired file with `--as-drawn`, and the same `--within`, gives exactly the findings that
   the list said would remain. Apart from the repairs, it's the streets file byte for byte.
10. No run removes or changes a file that exists, or that another run writes meanwhile. The repaired file
    is written whole or not at all.
11. With `--within D`, no address that's more than D from its street passes as correct. No reversal or
    repair explains it, and no range is extended for its sake.
12. With `--within D`, the finding of an address on a known street says "too far" exactly when it's more
    than D from that street, even if it's ambiguous, and however large the coordinates.
13. When a reversal and a swap of left and right tie, `--repair` never reverses the line of a block whose
    numbers follow on.

## Other rules
- Street names match whatever their case and spacing. "St" and "Street" are different, and two
  streets with one name are treated as one. Accents and zero-width characters count, and Turkish ı
  doesn't match I.
- A house number may end in one letter or " 1/2". Only its digits count, so 12A and 12B may stand in
  either order. Any other form, such as 12-14, is bad input.
- The first bad row stops the run, with its file and line, and no list is printed. A block id that's
  repeated within a street is bad input. So is a second column with the name of one that's read, and
  a row with more or fewer cells than the header. Blank rows are skipped, whatever their width.
- A file that isn't UTF-8 is refused as a whole, with no line.
- D is read as a coordinate is, so +5 and 005 are 5.
- Order is compared within one side of one block, among the houses whose numbers belong there and that
  aren't too far. Houses with the same nearest place may be in any order.
- An address that's too far, and isn't ambiguous, still stands on the block and side of its nearest place,
  as one on the wrong block does. So it's among the errors of that side, block and run, and mending another
  address with its number doesn't clear that number. Any far address is also a neighbor that can make
  another house's tie ambiguous.
- The number that's named beside "out of order" is that of the first house along the line that should
  come after it but stands before it. If there's none, it's that of the last that should come before
  it but stands after it. That house may be listed too.
- Past a dead end, the side is that of the last segment's line. Where three or more segments meet,
  one with others on both sides of it does the same, and one with others on just one side puts the
  house on its other side.
- If a house's nearest places tie without conflict, the first along the line is the one that's shown.
- Two places that differ by less than the text shows are both given, though they then read alike.
- A block that ends where it starts has both of its ends at that point. So a house that's nearest
  there is ambiguous if another stands on its side of the block.
- Ranges may overlap. A house is at home on any side whose range has its number.
- The blocks to reverse are named in the order of the streets file, whichever runs they're in.
- The list is in order of street name and then house number, with unknown streets last.
- In CSV, a cell that a spreadsheet would run as a formula gets a ' before it.
- A range of one number rises in every repair. So if the block's other range falls, swapping from and
  to names that side. A block with only one range has no side named.
- A reversal and a swap tie if they leave the block as many errors, at as many house numbers. The tie is
  settled for each block before runs are formed, so two joined blocks that gain one each get no repair if
  just one's numbers follow on.
- Whether numbers follow on goes by the ranges as they're given, before any is extended. A block with only
  one range rises or falls with it. The numbers of a block that ends where it starts never follow on.
- An extension is judged by the addresses that stand on its side of its block, and "correct" means
  correct once the other repairs are made. It names the side that the range is on by then.
- An even range may be extended down to 0.
- Two extensions clash over any number that both would add, even if no house has it.
- A swap moves cells as they're written, so 007 and a side of two zeros stay so. An extension rewrites
  only the end that moves.
- The repaired file is written before the list is printed, and stays if the list is then lost. Anything
  with its name counts as existing, even a folder or a broken link, and that's said before any bad input.
- A run that's killed while it saves may leave a hidden, unfinished file beside FILE. That isn't a file in
  the sense of rule 10, and the next save of FILE clears it away.
