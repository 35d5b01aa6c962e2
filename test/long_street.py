#!/usr/bin/env python3
"""Runs the built program on a very long side, and on a road of very many blocks."""
import collections, csv, io, os, random, subprocess, time

random.seed(3)
UNITS, HOUSES, BLOCKS = 60_000, 20_000, 3_000
streets, addresses, expected = [], [], collections.Counter()

# A misplaced building has more units than its side has houses, and each at a point of its own.
streets.append('Long,0,1,99999,2,99998,"0 0, 100000 0"')
addresses += [f"99999,Long,{1 + at},5" for at in range(UNITS)]
addresses += [f"{2 * at + 1},Long,{1 + UNITS + at},5" for at in range(HOUSES)]
expected["Long", "out of order", "0"] = UNITS

# Each block looks backward by its one house. The first half are joined, and the rest miss by a unit.
for block in range(BLOCKS):
    base, x, is_joined = block * 100, block * 10, block < BLOCKS // 2
    streets.append(f'Road,{block},{base + 1},{base + 99},{base + 2},{base + 98},"{x + 10} 0, {x if is_joined else x + 1} 0"')
    addresses.append(f"{base + 1},Road,{x + 5},2")
    expected["Road", "reverse line" if is_joined else "wrong side", str(block)] = 1

for path, header, lines in (
    ("streets.csv", "street,block,left_from,left_to,right_from,right_to,line", streets),
    ("addresses.csv", "number,street,x,y", addresses),
):
    with open(path, "w") as file:
        print(header, *random.sample(lines, len(lines)), sep="\n", file=file)

start = time.monotonic()
run = subprocess.run([os.environ["PROGRAM"], "--csv", "streets.csv", "addresses.csv"], capture_output=True, text=True)
print(f"{len(addresses)} addresses in {time.monotonic() - start:.1f} s")
assert (run.returncode, run.stderr) == (1, ""), (run.returncode, run.stderr)

rows = csv.DictReader(io.StringIO(run.stdout))
found = collections.Counter((row["street"], row["finding"], row["block"]) for row in rows if row["finding"] != "correct")
assert found == expected, (list(found - expected)[:5], list(expected - found)[:5])
