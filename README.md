# Addresses on the Wrong Side

Compares address points with street lines and their number ranges, and lists the houses that are on
the wrong side, out of order or on the wrong block. When a street drawn backward explains many of
them, it says to reverse the street instead. With `--repair`, it also finds ranges that are swapped or
too short, and writes the corrected streets to a new file. With `--within`, it lists the addresses that
stand too far from their street.

    stet build -o tmp/wrongside
    tmp/wrongside sample/streets.csv sample/addresses.csv

The list begins:

    Elm Avenue
      Reverse the line of block E1. The street's errors fall from 5 to 1.
      That explains 1, 2, 3, 4, 5.

| Option | Effect |
|-|-|
| `--csv` | Writes CSV, with each nearest place as exact fractions. An ambiguous house has a row for each of its places |
| `--all` | Lists the correct houses too |
| `--as-drawn` | Suggests no reversals. Otherwise, a street's findings are those that remain after its reversal |
| `--repair FILE` | Lists the repairs under Repairs and the findings that remain after them, and writes the corrected streets to FILE. It can't go with `--as-drawn` |
| `--within D` | Lists an address as too far if it's more than D grid units from its street. D is a whole number, from 0 up to 18 digits. It goes with every other option |

It exits with 0 if every address is correct, 1 if not, 2 for bad input and 3 if output was lost. A
closed pipe ends it with 141. It removes or changes no file that exists. If FILE exists it exits with 2,
and if FILE can't be written it exits with 3 and leaves no part of it. But if it fails only once its FILE
is whole and in place, as when the disk can't confirm the new name, it exits with 3 and that FILE stays.
None of these prints a list, and bad input writes nothing.

## Input
Both files are UTF-8 CSV with a header. Columns may be in any order, and others are ignored.
Coordinates are whole numbers of up to 18 digits, with x growing to the east and y to the north.

The streets file has a row for each block:

    street,block,left_from,left_to,right_from,right_to,line
    Oak Street,O1,101,199,100,198,"0 0, 100 0"

`line` is the block's points, which may be wrapped in `LINESTRING (…)`. Left and right are as seen
walking from its first point to its last, and `from` is the number at its start. A range whose ends
are both odd or both even has only such numbers, and any other has both kinds. A side with no houses
has two empty cells or two zeros.

The addresses file has a row for each point, and may have an `id` column:

    number,street,x,y
    101,Oak Street,10,8

## Findings
| Finding | Meaning |
|-|-|
| wrong side | The nearest block has its number, but on the other side |
| wrong block | Only another block has its number |
| out of range | No block of its street has its number |
| out of order | It breaks the order of its side, by the rule below |
| too far | With `--within D`, it's more than D from its street, whatever its number |
| unknown street | Its street has no record |
| ambiguous | It's equally near places that differ in block, side or neighbors. This isn't counted as an error |
| ambiguous and too far | With `--within D`, it's ambiguous, and more than D from its street. In every other way it's just ambiguous |
| no side | It's on its own block's line, or straight past a dead end. This isn't counted as an error either |

On each side of a block, take every set of addresses that is in order and has the most different
house numbers. An address is out of order exactly when it stands in the wrong order with an address
in any such set. So a stray is listed alone, and a building counts as one house. Nothing breaks a tie:
when a building and one neighbor have swapped, the neighbor and all the units are listed.

The distance to a street is the straight one to its nearest place, and exactly D is near enough. An
address that's too far is left out of the check of order. It's an error both before and after a reversal
or a repair, so none explains it, and no range is extended for its sake. One that's ambiguous too keeps all
its places, and counts as undecided. A search for "too far" finds both kinds.

    103 (line 3): too far. It stands left of block O1 at (20, 0). Its number belongs left of block O1.

An ambiguous house is given each place once, even if its block's line passes that point on that side more
than once, as at the seam of a loop. It may then have just one place, and the text says why:

    2 (line 2): ambiguous. It stands right of block L1 at (0, 0). The line passes there more than once. Its number belongs right of block L1.

## Reversals
Take the blocks that each have fewer errors when reversed, and at fewer houses. Two of them are joined
if an end of one line is exactly an end of the other. A run is all those that are linked by such
joins, and may be a single block. A run is suggested if reversing it leaves at least two fewer errors,
and at least two fewer house numbers with an error, among the addresses that stand on its blocks. The
street as a whole must gain two of each from those runs too, or none is suggested.

So strays on blocks that aren't joined get no line reversed, and a backward country road with one
house to a block is still recognized.

## Repairs
To *gain two* is to be left with at least two fewer errors, and at least two fewer house numbers with
an error. `--repair` first tries each of these on each block:

1. Reverse the line.
2. Swap the left and right ranges.
3. Swap from and to in its ranges. If one rises and the other falls, the left alone and then the right
   alone are tried instead.

Of those that leave the block fewer errors, at fewer houses, it takes the one that leaves the fewest
house numbers with an error, then the fewest errors, then the first. But if that's the reversal, and
swapping left and right ties with it, it takes the swap if the block's numbers *follow on*:

- A block's low end is its first point if its ranges rise, and its last if they fall. The other is its
  high end. If one range rises and the other falls, its numbers don't follow on.
- A joined block is lower or higher by its smallest number. One with no range, or with the same smallest
  number, is ignored.
- The numbers follow on if a lower block meets the low end or a higher one meets the high end, and no
  lower block meets the high end and no higher one meets the low end.

Joined blocks that take the same kind form a run, which is repaired only if it gains two.

Then each range that's all odd or all even is stretched both ways, as far as it can go without gaining
a number that another range has. Its extension is the smallest range that holds the old one and each
number that's then correct on that side, and it keeps its direction. The extension is made if that
side gains two and no correct address becomes an error. If two would add the same number, neither is
made.

The street as a whole must gain two, or it gets no repair.

    Oak Street
      Swap the left and right ranges of block O1.
      Extend the left range of block O3 to run from 201 to 255.

In CSV, a repair's finding is `reverse line`, `swap sides`, `swap from and to` or `extend range`. It
has a `side` if it names one, and an extension has its new range under `belongs`.

FILE is the streets file with just those repairs, even if there are none. All else is copied byte for
byte, except that a repaired row may be quoted differently, and its `line` spaced differently.

## Limits
- Strays on joined blocks can look like a backward road. A backward block with no houses is left
  alone.
- Each unit of a building is an error of its own, so a large building can hide a backward block.
- A house abreast of the joint between two blocks is ambiguous, even if one of them has its number.
- Ranges that overlap aren't reported, so a house whose number is in both of a block's ranges can pass on
  either side.
- Blocks that nearly meet make no bend. If they miss by one unit at a sharp one, a correct house past
  the tip can be listed as on the wrong side.
- Without `--within`, no house is too far from its street. One that's miles off passes if its nearest
  place has the right block, side and order.
- With it, an ambiguous house is never counted among those to correct, however far off it is.
- A reversal changes only the direction of lines. Ranges that were dealt out from the wrong end are
  listed house by house, and a middle block may be named for reversal by itself.
- A few strays can mislead a repair, so read the list before you use FILE.
- With one house on each side, the houses can't tell swapped ranges from a backward line, so `--repair`
  goes by the joined blocks. If those don't show that the numbers follow on, as on a street of one block,
  it reverses the line, which may be sound. If they do, it swaps the ranges, even if the line is backward
  and the ranges were dealt out from the wrong end. Without `--repair`, the advice is always to reverse.
- One house never extends a range, since its side has to gain two. The second may be a neighbor that
  it shows to be in order.
- Other columns, such as a left ZIP code, aren't swapped.
- On a disk that has neither hard links nor a rename that refuses to replace, as with some shared folders,
  FILE could replace a file that another program creates at the same moment.

## What's proved, and what's tested
The proofs start from the streets and addresses once they've been read, and end at the list before
it's printed. They're about runs that finish, and don't rule out a crash.

Proved, for every input:
- **Places.** A house is put at the nearest place on its whole street. No place on any block is
  nearer, and no segment that's just as near is overlooked.
- **Sides.** A house has the side of its place. That's exact beside a straight stretch, and at a bend
  of two segments, however sharp, even between blocks that are drawn against each other. At a fork
  or a dead end, all that's proved is that it follows the rule in NOTES.md.
- **Ties.** A house is called ambiguous exactly when its nearest places differ in block, side or
  neighbors. It then keeps all of those places, and isn't an error, however far off it is.
- **Distance.** With `--within D`, a house's finding says "too far" exactly when it's more than D from
  every place on its street, whether or not it's ambiguous, both before and after any reversal or repair.
  So none that's farther passes or is explained, and none within D is called too far, at any coordinates.
- **Ranges.** A house that isn't ambiguous or too far is called correct or out of order exactly when its
  side's range has its number. Each other finding on a known street means what the table says of the
  ranges.
- **Order.** The houses that are called correct are in order along their side of the block, whichever
  way its range runs. That goes by their nearest places, so houses past the same end or corner pass
  in any order. One that's called out of order really is, with a house of the number that's named.
- **Blame.** An address is called out of order exactly when the rule under Findings says so, with a
  building counted once, and those that are too far left out.
- **The list.** Every address is in it once, with its own finding. It's checked against the street
  that it names, together with every other address that names it, or else that street has no record.
  The four counts add up to the addresses that are listed.
- **Reversals and repairs.** A street's findings are exactly those that remain once its reversals or
  repairs are made. No two of its blocks share an id. Unless repairs are asked for, no range is changed.
- **Numbers.** No repair drops a number from a block, or makes a new overlap. A number that a street
  had stays in just as many ranges of each block, and one that's added is in only one range.
- **A reversal or a swap.** If its trials of the two leave a block as many errors, at as many houses, and it
  finds that the block's numbers follow on, `--repair` doesn't reverse that line. That the trials count
  rightly, and whether numbers follow on, are only tested.
- **Files.** It only reads files and, with `--repair`, asks Stet's library to save one under a name that's
  free. It makes no call that removes, renames or overwrites one. That the library's save leaves another
  run's file alone is only tested.

Checked on every run, with a proof that the check can't be skipped:
- A street is reversed or repaired only after making the changes and checking it again has left at
  least two fewer errors, and at least two fewer house numbers with an error. That also goes for each
  run of joined blocks that are reversed, or have the same kind of swap. With `--repair`, this check
  counts what a run's extensions gain too. That its reversal or swap gains two without them is only tested.
- FILE is saved only after its text has been read back and compared with the repaired streets. That the
  comparison covers every street in the list is only tested. So is the promise that rests on it:
  `--as-drawn`, with the same `--within`, finds in FILE what the list said would remain.

Only tested:
- That a reversal is suggested whenever the rule under Reversals calls for one, and takes just those
  blocks. The proofs would allow never suggesting one, leaving out a backward block, or taking in a
  sound one that's joined to a backward one. It's compared with a slow model of the rule, on
  generated streets.
- That the repairs are just those under Repairs. The proofs would allow making none, taking a worse
  swap, or an extension that's too long, gains its side nothing, costs a correct address or is made
  for one that's too far. They're compared with a slow model too, and roads with one house on each side of
  each block are spoiled and must be repaired to what they were.
- That the rest of FILE is copied byte for byte, and that it's written whole or not at all, even with a
  failing disk, a power cut or another run. test/repaired_file.py follows generated files through to the
  list and FILE, and then checks FILE with `--as-drawn`.
- That a place is printed just once, and when the line is said to pass there more than once.
  test/repeated_places.py compares both with plain fractions.
- Which number is named, when a house is out of order with several.
- That the order of the rows changes no repair or verdict, by shuffling both files.
- Reading the files, which spellings of a name match, the options, the order of the list, printing
  and exit codes. test/whole_list.py follows generated files through to both outputs, and then takes
  the advice and runs again. test/nearest_places.py compares the printed places with plain fractions, and
  test/too_far.py does the same for distances.

The main claims are on `place`, `check`, `review`, `compile` and `with_repairs`.
src/placing_rules.stet says what a nearest place, its side and its distance are in plain geometry, and
src/proofs/ has only supporting lemmas.

A made-up county of 510,000 addresses takes about 4 seconds and 400 MB. A street's time grows with
its houses times its segments: a backward one with 40,000 houses and 20,000 segments takes about 20
seconds. `--repair` takes about a third longer, even if every block needs it.
