# Addresses on the Wrong Side

Compares address points with street lines and their number ranges, and lists the houses that are on
the wrong side, out of order or on the wrong block. When a street drawn backward explains many of
them, it says to reverse the street instead.

    stet build -o tmp/wrongside
    tmp/wrongside sample/streets.csv sample/addresses.csv

The list begins:

    Elm Avenue
      Reverse the line of block E1. The street's errors fall from 5 to 1.
      That explains 1, 2, 3, 4, 5.

| Option | Effect |
|-|-|
| `--csv` | Writes CSV, with each nearest place as exact fractions. An ambiguous house has a row for each of its places |
| `--all` | Lists the correct houses too |
| `--as-drawn` | Suggests no reversals. Otherwise, a street's findings are those that remain after its reversal |

It exits with 0 if every address is correct, 1 if not, 2 for bad input and 3 if output was lost. It
changes no file.

## Input
Both files are UTF-8 CSV with a header. Columns may be in any order, and others are ignored.
Coordinates are whole numbers of up to 18 digits, with x growing to the east and y to the north.

The streets file has a row for each block:

    street,block,left_from,left_to,right_from,right_to,line
    Oak Street,O1,101,199,100,198,"0 0, 100 0"

`line` is the block's points, which may be wrapped in `LINESTRING (…)`. Left and right are as seen
walking from its first point to its last, and `from` is the number at its start. A range whose ends
are both odd or both even has only such numbers, and any other has both kinds. A side with no houses
has two empty cells or two zeros.

The addresses file has a row for each point, and may have an `id` column:

    number,street,x,y
    101,Oak Street,10,8

## Findings
| Finding | Meaning |
|-|-|
| wrong side | The nearest block has its number, but on the other side |
| wrong block | Only another block has its number |
| out of range | No block of its street has its number |
| out of order | It breaks the order of its side. A stray is listed alone, and swapped neighbors both are |
| unknown street | Its street has no record |
| ambiguous | It's equally near places that differ in block, side or neighbors. This isn't counted as an error |
| no side | It's on its own block's line, or straight past a dead end. Nor is this |

## What's proved, and what's tested
Proved, for every input:
- The search finds exactly the nearest segments among those it's given, with every tie, and no place
  on a segment is nearer than the one that's chosen.
- The rule for left and right is exact beside a straight segment, and at a bend of two segments,
  however sharp.
- If the nearest places that were found differ in block or side, the house is called ambiguous, and
  isn't an error.
- A house that was placed on one block and side is called correct or out of order exactly when that
  side's range has its number.

Checked on every run, with a proof that the check can't be skipped: a reversal is suggested only
after reversing the lines and checking the street again has left at least two fewer errors.

Only tested: gathering a street's segments and corners for those rules, sides at forks and dead
ends, ties between neighbors, the order check, choosing the best blocks to reverse, that every
address is accounted for whatever the order of the rows, and all reading and printing. Places, sides,
order and reversals are each compared with a slow model on generated streets.

A made-up county of 510,000 addresses takes about 4 seconds and 400 MB. A street's time grows with
its houses times its segments.
