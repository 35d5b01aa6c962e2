# Reviews

## 2027-01-09, of 799e66b
No bug found.

### What was tried
- 10,000 generated streets against a new model of README.md's and NOTES.md's rules: as drawn, with
  reversals and with `--repair`, with and without `--within`, at small and 18-digit coordinates. They
  had bends, loops, ties, buildings and points at (0, 0). The files had a byte-order mark, mixed line
  endings, blank rows, cells that span lines and Unicode spaces. Every finding and repaired range agreed.
- 18 spellings of D, the largest coordinates and house numbers, formulas and control characters in
  names, and files that were empty, cut short, linked, piped or given in the wrong order. A file whose
  lines end in CR alone is refused, with its line.
- FILE as a broken link, in a missing folder, with a 255-byte name, with no room to write it, and
  wanted by six runs at once.
- 200,000 backward streets, a million unknown addresses, 5,000 blocks to extend, a line of 300,000
  points, and 50,000 addresses at (0, 0). The slowest took 9 seconds.

### For the owner to decide
README.md or NOTES.md names each of these gaps, and the program does as they say. The likeliest to hurt
come first. Blocks are given as `left range, right range, line`, and addresses as `number (x, y)`.

1. **An address at (0, 0) is often "ambiguous" and not "too far".** This is the open question in NOTES.md.
   Take the blocks `1-99, 2-98, "5100 5000, 5000 5000"` and `101-199, 100-198, "5000 5000, 5000 5100"`, and
   7 (0, 0). With `--within 50`, the list says "ambiguous" and "0 to correct", and nothing shows that 7 is
   7,071 units off. The ticket would have it be an error, and SPEC.md would have it be ambiguous. It isn't
   rare: on 2,000 made-up streets of eight blocks, each with one address at (0, 0), it happened to 6% when
   the joints turned by up to 15°, and to 19% at up to 40°. A clerk who filters on "too far" misses them all.
2. **Two strays can put a wrong repair in FILE.** On `101-149, 100-148, "0 0, 100 0"`, the mistyped
   1501 (80, 5) and 1503 (90, 5) get the range extended to 1503, and are "explained". One house on the wrong
   side of each of two joined blocks gets both sound lines reversed.
3. **A street whose ranges were dealt out from the wrong end gets part of a reversal.** Of three such
   blocks, the middle one is named for reversal, and the other two's houses are listed as on the wrong block.
4. **A far address can still get good neighbors listed.** On the backward `1-99, 2-98, "5100 5000, 5000 5000"`,
   1 (5010, 5005) and 2 (5010, 4995) get the line reversed. Add 1A (0, 0), and with `--within 50` there's no
   reversal, and both are on the "wrong side". On a block that's a loop, an address at (0, 0) can turn a
   correct house at the seam ambiguous.
5. **A building can hide a backward block.** On `1-99, 2-98, "100 0, 0 0"`, with 1, 3, 5 and the misplaced 8A,
   8B, 8C in order to the north, 1, 3 and 5 are on the "wrong side" and the three units pass.
6. **Blocks that miss by one unit at a sharp bend put a correct house on the wrong side.** With the lines
   `"0 0, 100 0"` and `"99 1, 0 20"`, that happens to 98 (110, 5).
7. **Swapping a block's ranges leaves its `left_zip` and `right_zip` as they were.** If those were swapped
   along with the ranges, FILE pairs each range with the other's ZIP code.
