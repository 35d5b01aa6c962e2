# Notes

## Open questions about the spec
- **What is a reversed street?** Taken to be one whose lines were drawn against the direction of
  its ranges, in some blocks or in all. Reversing a line swaps its sides and its order. A street
  whose ranges were dealt out to its blocks from the wrong end isn't recognized as one mistake: its
  houses are listed one by one, as being on the wrong block.
- **How many is "many"?** Taken to be two. One misplaced house is no reason to redraw a street.
- **When do two stretches conflict?** Taken to be when they would give the house a different block,
  a different side or different neighbors. So a house exactly abreast of the joint between two
  blocks is ambiguous, even if one of them has its number.

## Rules that must always hold
1. A house is matched to the nearest place on its own street. Nothing is rounded, and no place that
   is just as near is overlooked.
2. Left and right are exact, even beside a sharp bend.
3. A house that is equally near two conflicting stretches is called ambiguous. It is never guessed
   at, and never counted as an error.
4. A reversal is suggested only if it leaves that street with fewer errors.
5. A house on a side whose range doesn't have its number is never passed as correct, and one on a
   side whose range has it is never sent to another side or block.
6. The houses that pass are in order along their side of the block.
7. Every address is accounted for once, and the order of the rows changes no verdict.
