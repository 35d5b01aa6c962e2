# Addresses on the Wrong Side

A county's dispatch center finds a house by its street records, which give a range of house numbers for
each side of each block. If a record or an address is wrong, a crew is sent to the wrong place.

This command is for the people who keep those records. It compares the streets with a separate file of
address points, and lists the houses that are on the wrong side, out of order or on the wrong block.
When one mistake in a street's record explains many of them, such as a line that was drawn backward, it
names that mistake instead. It can also write a repaired copy of the streets file.

## An example
Build the program in this folder, and go to where it is:

```sh
stet build -o tmp/wrongside
cd tmp
```

Make a small county of two streets. Elm Avenue was drawn backward. On Oak Street, the first block has its
left and right ranges swapped, the second has a range that stops short, and house 104 is misplaced.

```sh
cat > streets.csv <<END
street,block,left_from,left_to,right_from,right_to,line
Elm Avenue,E1,1,49,2,48,"100 200, 0 200"
Oak Street,O1,2,98,1,99,"0 0, 100 0"
Oak Street,O2,101,149,102,148,"100 0, 200 0"
END
cat > addresses.csv <<END
number,street,x,y
1,Elm Avenue,10,208
2,Elm Avenue,10,192
3,Elm Avenue,30,208
1,Oak Street,10,8
3,Oak Street,30,8
101,Oak Street,110,8
104,Oak Street,130,8
151,Oak Street,160,8
155,Oak Street,180,8
END
```

**Check it.** The list has a line for each address to correct, with its line in addresses.csv. It
recognizes the backward street, but it takes the ranges as they're given.

```sh
./wrongside streets.csv addresses.csv
```
```text
Elm Avenue
  Reverse the line of block E1. The street's errors fall from 3 to 0.
  That explains 1, 2, 3.

Oak Street
  1 (line 5): wrong side. It stands left of block O1 at (10, 0). Its number belongs right of block O1.
  3 (line 6): wrong side. It stands left of block O1 at (30, 0). Its number belongs right of block O1.
  104 (line 8): wrong side. It stands left of block O2 at (130, 0). Its number belongs right of block O2.
  151 (line 9): out of range. It stands left of block O2 at (160, 0). No range has its number.
  155 (line 10): out of range. It stands left of block O2 at (180, 0). No range has its number.

9 addresses: 1 correct, 3 explained by a reversal, 5 to correct, 0 undecided.
```

**Repair it.** With `--repair`, the program looks for mistakes in the ranges too, and writes the corrected
streets to a new file. It never overwrites one, so remove fixed.csv before you do this again.

```sh
./wrongside --repair fixed.csv streets.csv addresses.csv
```
```text
Elm Avenue
  Reverse the line of block E1.
  The street's errors fall from 3 to 0.
  That explains 1, 2, 3.

Oak Street
  Swap the left and right ranges of block O1.
  Extend the left range of block O2 to run from 101 to 155.
  The street's errors fall from 5 to 1.
  That explains 1, 3, 151, 155.
  Once it's repaired, with left and right as they are then:
  104 (line 8): wrong side. It stands left of block O2 at (130, 0). Its number belongs right of block O2.

9 addresses: 1 correct, 7 explained by a repair, 1 to correct, 0 undecided.
```

**Check the repaired file.** Only the misplaced house is left, as the last list said. It has to be moved
by hand, since the program never changes an address.

```sh
./wrongside fixed.csv addresses.csv
```
```text
Oak Street
  104 (line 8): wrong side. It stands left of block O2 at (130, 0). Its number belongs right of block O2.

9 addresses: 8 correct, 0 explained by a reversal, 1 to correct, 0 undecided.
```

The files in sample/ are a slightly larger county, with more kinds of finding.

## Options
The command is `wrongside [OPTIONS] STREETS ADDRESSES`.

| Option | Effect |
|-|-|
| `--all` | Lists the correct houses too. |
| `--csv` | Writes the list as CSV, with each nearest place as exact fractions. An ambiguous house has a row for each of its places. |
| `--as-drawn` | Suggests no reversals, and judges the streets as they are. |
| `--repair FILE` | Lists repairs in place of reversals, and writes the corrected streets to FILE. It can't go with `--as-drawn`. |
| `--within D` | Lists an address as too far if it's more than D grid units from its street. D is a whole number, from 0 up to 18 digits. It goes with every other option. |

| Exit code | Meaning |
|-|-|
| 0 | Every address is correct. |
| 1 | Some address isn't. |
| 2 | The input is bad, or FILE exists. No list is printed, and nothing is written. |
| 3 | The list was lost, or FILE couldn't be written. |
| 141 | The list was sent to a pipe that closed. |

## Input
Both files are UTF-8 CSV with a header, as in the example. Columns may be in any order, and others are
ignored. Coordinates are whole numbers of up to 18 digits, with x growing to the east and y to the north.

The streets file has a row for each block. `line` is the block's points, which may be wrapped in
`LINESTRING (…)`. Left and right are as seen walking from its first point to its last, and `from` is the
number at its start. A range whose ends are both odd or both even has only such numbers, and any other has
both kinds. A side with no houses has two empty cells or two zeros.

The addresses file has a row for each point, and may have an `id` column.

## The rules
These are the main rules, and NOTES.md has the finer ones.

### Findings
Each address is matched to the nearest place on the street that it names. It's correct unless it has one
of these findings.

| Finding | Meaning |
|-|-|
| wrong side | The nearest block has its number, but on the other side. |
| wrong block | Only another block has its number. |
| out of range | No block of its street has its number. |
| out of order | It breaks the order of its side. |
| too far | With `--within D`, it's more than D from its street, whatever its number. |
| unknown street | Its street has no record. |
| ambiguous | It's equally near places that differ in block, side or neighbors. |
| ambiguous and too far | It's both. In every other way it's just ambiguous, and a search for "too far" finds it too. |
| no side | It's on its own block's line, or straight past a dead end. |

The first six are *errors*, and the last three are counted as undecided. If a street gets a reversal or
a repair, its findings are those that remain afterward.

An ambiguous house is given each of its places once. If its block's line passes one of them more than once
on that side, as at the seam of a loop, the text says so, and the house may then have just one place.

### Order
On each side of a block, take every set of addresses that is in order and has the most different
house numbers. An address is out of order exactly when it stands in the wrong order with an address
in any such set. So a stray is listed alone, and a building counts as one house. Nothing breaks a tie:
when a building and one neighbor have swapped, the neighbor and all the units are listed.

### Distance
The distance to a street is the straight one to its nearest place, and exactly D is near enough. An
address that's too far is left out of the check of order. Unless it's ambiguous, it's an error of the block and
side of its nearest place, both before and after a reversal or a repair. So none explains it, and no range is
extended for its sake.

### Gaining two
One misplaced house is more likely a mistake in that house than in its street, so a change to a record has
to gain two. Some addresses *gain two* if they're left with at least two fewer errors, and at least two fewer
house numbers with an error.

Two blocks are *joined* if an end of one line is exactly an end of the other. Blocks that would take the same
kind of reversal or swap form a *run* if they're linked by such joins, and a run may be a single block. A run
is changed only if the addresses that stand on its blocks gain two. The street as a whole must gain two from
all of its changes as well, or it gets none.

So strays on blocks that aren't joined get no line reversed, and a backward country road with one house to a
block is still recognized.

### Reversals
Without `--repair`, the only advice is to reverse lines. A block would take a reversal if that leaves it fewer
errors, at fewer houses, and each run of such blocks that gains two is suggested.

### Repairs
`--repair` first tries each of these on each block:

1. Reverse the line.
2. Swap the left and right ranges.
3. Swap from and to in its ranges. If one rises and the other falls, the left alone and then the right
   alone are tried instead.

Of those that leave the block fewer errors, at fewer houses, it takes the one that leaves the fewest
house numbers with an error, then the fewest errors, then the first. But if that's the reversal, and
swapping left and right ties with it in both counts, it takes the swap if the block's numbers *follow on*:

- A block's low end is its first point if its ranges rise, and its last if they fall. The other is its
  high end. If one range rises and the other falls, its numbers don't follow on.
- A joined block is lower or higher by its smallest number. One with no range, or with the same smallest
  number, is ignored.
- The numbers follow on if a lower block meets the low end or a higher one meets the high end, and no
  lower block meets the high end and no higher one meets the low end.

The runs that gain two are repaired. Then each range that's all odd or all even is stretched both ways, as far
as it can go without gaining a number that another range has. Its extension is the smallest range that holds
the old one and each number that's then correct on that side, and it keeps its direction. The extension is made
if that side gains two and no correct address becomes an error. If two would add the same number, neither is
made.

In CSV, a repair's finding is `reverse line`, `swap sides`, `swap from and to` or `extend range`. It
has a `side` if it names one, and an extension has its new range under `belongs`.

### The repaired file
FILE is the streets file with just the repairs that are listed, and it's written even if there are none. All
else is copied byte for byte, except that a repaired row may be quoted differently, and its `line` spaced
differently.

The program removes or changes no file that exists. If FILE can't be written, no list is printed and no part of
FILE is left. But if the save fails only once FILE is whole and in place, as when the disk can't confirm the
new name, the exit code is still 3 and that FILE stays.

## Limits
Some mistakes can pass unnoticed:
- Ranges that overlap aren't reported, and a house passes on any side whose range has its number. So one
  mistyped end, as in 1 to 100 beside 2 to 98, lets the even houses pass on either side.
- Houses with the same nearest place pass in any order, as do those past one dead end or corner. House 1 can
  pass just beyond the end where 99 belongs.
- Without `--within`, a house that's miles off passes if its nearest place has the right block, side and order.
  With it, an ambiguous house is never counted among those to correct, however far off it is.
- Each unit of a building is an error of its own, so a misplaced building can hide a backward block. Its units
  then pass, and their good neighbors are listed.
- A backward block with no houses is left alone.
- One house never extends a range, though the second may be a neighbor that it shows to be in order.

Some good houses can be listed:
- A house abreast of the joint between two blocks is ambiguous, even if one of them has its number.
- Blocks that nearly meet make no bend. If they miss by one unit at a sharp one, a correct house past
  the tip can be listed as on the wrong side.
- Even with `--within`, a far address can get good neighbors listed. Its number keeps an error, so a 1A that
  was left at (0, 0) can stop the reversal that would explain 1 and 2. It also counts as a neighbor, so it can
  make another house's tie ambiguous, as at the seam of a loop.

Some advice can be wrong, so read the list before you use FILE:
- Two strays can put a wrong repair in FILE. A mistyped 1501 and 1503 can get the range 101 to 149 extended to
  1503, and one stray on each of two joined blocks can get both sound lines reversed.
- A reversal changes only the direction of lines. If a street's ranges were dealt out from the wrong end, they're
  listed house by house, and a middle block may be named for reversal by itself.
- With one house on each side, the houses can't tell swapped ranges from a backward line. So a sound line may be
  reversed, without `--repair` or where the numbers don't follow on, as on a street of one block. Where they do
  follow on, the ranges are swapped, even if the line is backward and they were dealt out from the wrong end.
- A swap leaves the other columns as they were. If a left and a right ZIP code were swapped along with the
  ranges, FILE pairs each range with the other's code.

On a disk that has neither hard links nor a rename that refuses to replace, as with some shared folders,
FILE could replace a file that another program creates at the same moment.

A made-up county of 510,000 addresses takes about 4 seconds and 400 MB. A street's time grows with
its houses times its segments: a backward one with 40,000 houses and 20,000 segments takes about 20
seconds. `--repair` takes about a third longer, even if every block needs it.

## What's proved, and what's only tested
In short, the rules for findings are proved, and every reversal or repair is checked to gain two before it's
listed. That it's the right advice, or that any is given, is only tested.

The proofs start from the streets and addresses once they've been read, and end at the list before it's
printed. They're about what the program does if it finishes, and don't rule out a crash.

### Proved for every input
- **Places.** A house is put at the nearest place on its whole street, and no segment that's just as near is
  overlooked.
- **Sides.** A house's side is exact beside a straight stretch, and at a bend of two segments, however sharp,
  even between blocks that are drawn against each other. At a fork or a dead end, all that's proved is that it
  follows the rule in NOTES.md.
- **Ties.** A house is called ambiguous exactly when its nearest places differ in block, side or neighbors. It
  then keeps all of those places, and isn't an error.
- **Distance.** With `--within D`, a finding on a known street says "too far" exactly when the house is more than
  D from every place on that street, ambiguous or not. That holds before and after any reversal or repair.
- **Ranges.** A house that isn't ambiguous or too far is called correct or out of order exactly when its side's
  range has its number. Each other finding on a known street means what the table says of the ranges.
- **Order.** The houses that pass are in order along their side, going by their nearest places. An address is
  called out of order exactly when the rule under Order says so, and it really is out of order with a house of
  the number that's named.
- **The list.** Every address is in it once, with its own finding, and the four counts add up. Each is checked
  against the street that it names, with every other address that names it, unless that street has no record.
  No two blocks of a street share an id.
- **What remains.** A street's findings are exactly those that remain once its reversals or repairs are made.
- **Numbers.** No range is changed without `--repair`. No repair drops a number from a block, or makes a new
  overlap.
- **A tie between a reversal and a swap.** `--repair` doesn't reverse a line if its trials of the two tie, and it
  finds that the block's numbers follow on.
- **Files.** The program only reads files and, with `--repair`, asks Stet's library to save one under a name
  that's free. It makes no call that removes, renames or overwrites one.

### Checked every time, with a proof that the check can't be skipped
- Before a street's changes are listed, they're made and the street is checked again. It has to gain two, and so
  does each run that's changed. With `--repair`, this check counts what a run's extensions gain too.
- FILE is saved only after its text has been read back and compared with the repaired streets.

### Only tested
- **Which reversals and repairs are chosen.** The proofs would allow giving no advice, leaving out a backward
  block, taking in a sound one that's joined to it, or taking a worse swap. They would also allow an extension
  that's too long, gains its side nothing, costs a correct address or is made for one that's too far. Nor do they
  show that a run gains two without its extensions, that the trials count rightly, or whether numbers follow on.
  The advice is compared with a slow model of the rules on generated streets, and spoiled roads have to be
  repaired to what they were.
- **What's in FILE.** Tests check that the comparison above covers every street in the list, and that the rest is
  copied byte for byte. They also check that `--as-drawn`, with the same `--within`, finds in FILE what the list
  said would remain.
- **Saving FILE.** Tests check that it's written whole or not at all, and that a file which another program has
  written is left alone, even with a failing disk or a power cut.
- **Reading and printing.** That covers the two files, which spellings of a name match, the options and the exit
  codes. It also covers the order of the list, which number is named when a house is out of order with several,
  that a place is printed just once, and when the line is said to pass there more than once. Printed places and
  distances are compared with plain fractions.
- **The order of the rows.** Both files are shuffled, which has to change no repair or finding.

## Finding your way in the code
`stet test --scripts` runs all the tests, and `stet prove` proves the claims.

| Job | In src/ | Main claims |
|-|-|-|
| Read the files | input, streets | `read_streets` |
| Find a house's place and side | geometry, nearest, sides, placing | `place` |
| Judge its number and order | verdicts, order | `check` |
| Count what a change gains | gains | `is_enough` |
| Choose a block's reversal or swap, which the code calls a *flip* | repairs, trials | `best_trials` |
| Form runs, extend ranges and check a street's changes | joins, runs, extensions, advice | `review` |
| Make the list, and print it | corrections, location, report, sheet | `compile` |
| Write FILE | rewriting, main | `with_repairs`, `run` |

A file whose name ends in _rules.stet says in plain terms what its module's claims mean, and src/proofs/ has
only supporting lemmas.

| A test of | Goes in |
|-|-|
| One module, such as which flip a block takes | The .tests file beside that module |
| What the whole command prints or writes | src/command/, which has a file for each subject |
| The advice on generated streets | src/model/properties.tests, beside the generators and the slow model |
| The built program, on large or generated files | A script in test/. What the scripts share is in test/support/ |
