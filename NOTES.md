# Notes

## Rules that must always hold
1. A house is matched to the nearest place on its own street, and its side there is exact, even beside a
   sharp bend. Nothing is rounded, and no place that is just as near is overlooked.
2. A house that is equally near two conflicting stretches is called ambiguous. It is never guessed
   at, and never counted as an error.
3. A house on a side whose range doesn't have its number is never passed as correct, and one on a
   side whose range has it is never sent to another side or block.
4. The houses that pass are in order along their side of the block. A building counts as one house
   in deciding who is out of order, however many units it has.
5. With `--within D`, the finding of an address on a known street says "too far" exactly when it's more
   than D from that street, even if it's ambiguous, and however large the coordinates. So it never passes
   as correct, no reversal or repair explains it, and no range is extended for its sake.
6. Every address is accounted for once, and the order of the rows changes no repair or verdict.
7. A street is reversed or repaired only if it gains two: two fewer errors, and two fewer house
   numbers with an error. No line is reversed and no ranges are swapped unless that block's own run of
   joined blocks gains two.
8. When a reversal and a swap of left and right tie, `--repair` never reverses the line of a block whose
   numbers follow on.
9. No repair drops a number from its block's ranges, or makes a new overlap.
10. Checking the repaired file with `--as-drawn`, and the same `--within`, gives exactly the findings that
    the list said would remain. Apart from the repairs, it's the streets file byte for byte.
11. No run of the program removes or changes a file that exists, or that another run writes meanwhile. The
    repaired file is written whole or not at all.

## Other rules

### Input
- Street names match whatever their case and spacing. "St" and "Street" are different, and two
  streets with one name are treated as one. Accents and zero-width characters count, and Turkish ı
  doesn't match I.
- A house number may end in one letter or " 1/2". Only its digits count, so 12A and 12B may stand in
  either order. Any other form, such as 12-14, is bad input.
- The first bad row stops the program, with its file and line, and a file that isn't UTF-8 is refused as a
  whole, with no line. A block id that's repeated within a street is bad input. So is a second column with
  the name of one that's read, and a row with more or fewer cells than the header. Blank rows are skipped,
  whatever their width.
- D is read as a coordinate is, so +5 and 005 are 5.

### Places and order
- Past a dead end, the side is that of the last segment's line. Where three or more segments meet,
  one with others on both sides of it does the same, and one with others on just one side puts the
  house on its other side.
- If a house's nearest places tie without conflict, the first along the line is the one that's shown.
- A block that ends where it starts has both of its ends at that point. So a house that's nearest
  there is ambiguous if another stands on its side of the block, and its numbers never follow on.
- Order is compared only among the houses whose numbers belong on the side where they stand.
- The number that's named beside "out of order" is that of the first house along the line that should
  come after it but stands before it. If there's none, it's that of the last that should come before
  it but stands after it. That house may be listed too.

### Repairs
- A range of one number rises, and a block with only one range rises or falls with it. So swapping from and
  to names a side if one range falls beside a range of one number, and never on a block with only one range.
- A tie between a reversal and a swap is settled for each block before runs are formed, and by the ranges as
  they're given, before any is extended. So two joined blocks that gain one each get no repair if just one's
  numbers follow on.
- An extension is judged by the addresses that stand on its side of its block, and "correct" means
  correct once the other repairs are made. It names the side that the range is on by then.
- An even range may be extended down to 0.
- Two extensions clash over any number that both would add, even if no house has it.

### Output
- The list is in order of street name and then house number, with unknown streets last. A street's
  reversals and repairs are in the order of the streets file.
- Two places that differ by less than the text shows are both given, though they then read alike.
- In CSV, a cell that a spreadsheet would run as a formula gets a ' before it.
- In the repaired file, a swap moves cells as they're written, so 007 and a side of two zeros stay so. An
  extension rewrites only the end that moves.
- The repaired file is written before the list is printed, and stays if the list is then lost. Anything
  with its name counts as existing, even a folder or a broken link, and that's said before any bad input.
- If the program is killed while it saves, it may leave a hidden, unfinished file beside FILE. That isn't a
  file in the sense of rule 11, and the next save of FILE clears it away.
