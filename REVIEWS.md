# Reviews
Each review describes the commit that it names. The deleted FILE, and gaps 1 and 8, have since been dealt
with as README.md says. The other gaps remain.

## 2027-01-09, of 799e66b
No bug found.

### What was tried
- 10,000 generated streets against a new model of README.md's and NOTES.md's rules: as drawn, with
  reversals and with `--repair`, with and without `--within`, at small and 18-digit coordinates. They
  had bends, loops, ties, buildings and points at (0, 0). The files had a byte-order mark, mixed line
  endings, blank rows, cells that span lines and Unicode spaces. Every finding and repaired range agreed.
- 18 spellings of D, the largest coordinates and house numbers, formulas and control characters in
  names, and files that were empty, cut short, linked, piped or given in the wrong order. A file whose
  lines end in CR alone is refused, with its line.
- FILE as a broken link, in a missing folder, with a 255-byte name, with no room to write it, and
  wanted by six runs at once.
- 200,000 backward streets, a million unknown addresses, 5,000 blocks to extend, a line of 300,000
  points, and 50,000 addresses at (0, 0). The slowest took 9 seconds.

### For the owner to decide
README.md or NOTES.md names each of these gaps, and the program does as they say. The likeliest to hurt
come first. Blocks are given as `left range, right range, line`, and addresses as `number (x, y)`.

1. **An address at (0, 0) is often "ambiguous" and not "too far".** This is the open question in NOTES.md.
   Take the blocks `1-99, 2-98, "5100 5000, 5000 5000"` and `101-199, 100-198, "5000 5000, 5000 5100"`, and
   7 (0, 0). With `--within 50`, the list says "ambiguous" and "0 to correct", and nothing shows that 7 is
   7,071 units off. The ticket would have it be an error, and SPEC.md would have it be ambiguous. It isn't
   rare: on 2,000 made-up streets of eight blocks, each with one address at (0, 0), it happened to 6% when
   the joints turned by up to 15°, and to 19% at up to 40°. A clerk who filters on "too far" misses them all.
2. **Two strays can put a wrong repair in FILE.** On `101-149, 100-148, "0 0, 100 0"`, the mistyped
   1501 (80, 5) and 1503 (90, 5) get the range extended to 1503, and are "explained". One house on the wrong
   side of each of two joined blocks gets both sound lines reversed.
3. **A street whose ranges were dealt out from the wrong end gets part of a reversal.** Of three such
   blocks, the middle one is named for reversal, and the other two's houses are listed as on the wrong block.
4. **A far address can still get good neighbors listed.** On the backward `1-99, 2-98, "5100 5000, 5000 5000"`,
   1 (5010, 5005) and 2 (5010, 4995) get the line reversed. Add 1A (0, 0), and with `--within 50` there's no
   reversal, and both are on the "wrong side". On a block that's a loop, an address at (0, 0) can turn a
   correct house at the seam ambiguous.
5. **A building can hide a backward block.** On `1-99, 2-98, "100 0, 0 0"`, with 1, 3, 5 and the misplaced 8A,
   8B, 8C in order to the north, 1, 3 and 5 are on the "wrong side" and the three units pass.
6. **Blocks that miss by one unit at a sharp bend put a correct house on the wrong side.** With the lines
   `"0 0, 100 0"` and `"99 1, 0 20"`, that happens to 98 (110, 5).
7. **Swapping a block's ranges leaves its `left_zip` and `right_zip` as they were.** If those were swapped
   along with the ranges, FILE pairs each range with the other's ZIP code.

## 2027-01-09, of b0c8a56
One bug found. It needs two runs at once, and changes no finding.

### Bug: a run that can't write FILE deletes the FILE that another run has just written
**Input.** Two runs with the same input and the same FILE, of which one has no room to write. Here
`ulimit -f 0` stands in for a full disk:

    for i in $(seq 200); do
      rm -f fixed.csv
      tmp/main --repair fixed.csv sample/streets.csv sample/addresses.csv > /dev/null & first=$!
      (ulimit -f 0; tmp/main --repair fixed.csv sample/streets.csv sample/addresses.csv > /dev/null 2>&1)
      second=$?; wait $first
      echo "$? $second $(test -e fixed.csv && echo there || echo GONE)"
    done | sort | uniq -c

**Right answer.** fixed.csv is there every time, since the first run wrote it and printed its list.
NOTES.md's rule 10 says "No file that exists is ever changed", and README.md says the same.

**What it did.** In 150 of 200 tries it printed `1 3 GONE` (47 in another batch). The first run printed its
whole list and exited with 1, as it does when all is well, and there was no fixed.csv. The second said only
that it couldn't write. A watch on the folder showed FILE appear, and then be deleted. Running again makes
it anew.

It also happened when the second run's write was made to fail with "the disk is full". It happened in 5 of
5 tries with a 60 MB streets file, when the first run was paused in its write until the second had caught up.

### What else was tried
- 6,000 generated streets, as drawn, with reversals and with `--repair`, with and without `--within`. Turning,
  mirroring or enlarging the map, or halving every segment, changed no finding or kind of repair. The text
  agreed with the CSV on places, rounding, error counts and what's explained or was hidden. As drawn, "belongs"
  and the number beside "out of order" agreed with a model. `--as-drawn` found in FILE what the list said.
- One run whose sync, rename or lock fails, or that gets a signal while saving. Ctrl-C then leaves no FILE,
  but a hidden file beside it, which the next run removes.
- FILE behind linked folders and with odd names, closed or non-blocking output, and input or output that
  stalls for two minutes.
- Other columns that hold a line, a whole CSV file, a NUL or a formula, other forms of WKT, a second header,
  and names with ß, final sigma or decomposed accents.
- 50,000 addresses stacked on a tie, 5,000 at the center of a ring road, 50 copies of one block, 300,000
  shuffled houses on one side, and 500,000 addresses with 60 more columns. The slowest took 4 seconds.

### For the owner to decide
Three more gaps that README.md or NOTES.md names, written as in the list above.

8. **Swapped ranges can get a sound line reversed in FILE.** With one house on each side, the two repairs tie,
   and the first is taken with no word of the other. On `102-198, 101-199, "100 0, 200 0"`, 105 (105, 5) and
   106 (105, -5) get the line reversed, though its neighbors both run east. FILE then has 101 at the east end,
   so dispatch would look for 105 at the wrong end of the block. The list says "0 to correct".
9. **One mistyped end of a range turns off the check of sides.** On `1-100, 2-98, "0 0, 100 0"`, 1, 2, 3 and 4
   all stand to the north, and all pass, with exit code 0. Nothing says that the two ranges overlap.
10. **Houses past a dead end pass in any order.** On `1-99, 2-98, "0 0, 100 0"`, 99 (105, 5) and 1 (130, 5)
    both pass, even with `--within 50`, though 1 belongs at the other end.
