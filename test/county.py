#!/usr/bin/env python3
"""Runs the built program on a county's worth of addresses, with mistakes planted among them."""
import collections, csv, io, os, subprocess, time

STREETS, BLOCKS, HOUSES_A_SIDE = 2500, 10, 10
HIGHWAY_SEGMENTS = 10_000

streets = ["street,block,left_from,left_to,right_from,right_to,line"]
addresses = ["number,street,x,y"]
expected = collections.Counter()

for street in range(STREETS):
    name, y = f"Street {street}", street * 1000
    for block in range(BLOCKS):
        base, x = block * 100, block * 1200
        is_backward = street % 10 == 0
        line = [f"{x + step * 200} {y + step % 2 * 7}" for step in range(7)]
        if is_backward:
            line.reverse()
            expected[name, "reverse line", str(block)] += 1
        streets.append(f'{name},{block},{base + 1},{base + 99},{base + 2},{base + 98},"{", ".join(line)}"')
        for at in range(HOUSES_A_SIDE):
            for number, offset in ((base + 2 * at + 1, 40), (base + 2 * at + 2, -40)):
                east, mistake = x + 100 + at * 100, None
                if street % 7 == 0 and number == 105:
                    offset, mistake = -offset, ("wrong side", "1")
                elif street % 11 == 0 and number == 302:
                    east, mistake = x + 750, ("out of order", "3")
                elif street % 13 == 0 and number == 509:
                    east, mistake = east + 1200, ("wrong block", "6")
                if mistake:
                    expected[(name, *mistake)] += 1
                addresses.append(f"{number},{name},{east},{y + offset}")

# One long block of switchbacks, drawn backward, at the edge of the grid. Each house is past the tip
# of a bend, where the line of one of the two segments would give the wrong side.
far = 10**18 - 10**7
corners = [(far + 10 * at, -far + 1000 * (at % 2)) for at in range(HIGHWAY_SEGMENTS + 1)]
line = ", ".join(f"{x} {y}" for x, y in reversed(corners))
streets.append(f'Highway,h,1,99999,2,99998,"{line}"')
expected["Highway", "reverse line", "h"] += 1
for at, (x, y) in enumerate(corners[1:-1], 1):
    addresses.append(f"{at},Highway,{x + 4},{y + (9 if at % 2 else -9)}")

for path, lines in (("streets.csv", streets), ("addresses.csv", addresses)):
    with open(path, "w") as file:
        file.write("\n".join(lines) + "\n")


def check(*options):
    start = time.monotonic()
    run = subprocess.run([os.environ["PROGRAM"], "--csv", *options, "streets.csv", "addresses.csv"], capture_output=True, text=True)
    print(f"{len(addresses) - 1} addresses in {time.monotonic() - start:.1f} s", *options)
    assert (run.returncode, run.stderr) == (1, ""), (run.returncode, run.stderr)

    rows = csv.DictReader(io.StringIO(run.stdout))
    found = collections.Counter((row["street"], row["finding"], row["block"]) for row in rows if row["finding"] != "correct")
    assert found == expected, (list(found - expected)[:5], list(expected - found)[:5])


check()

# Each street but the one that starts there gets an address that was left at (0, 0).
with open("addresses.csv", "a") as file:
    for street in range(1, STREETS):
        addresses.append(f"98,Street {street},0,0")
        print(addresses[-1], file=file)
        expected[f"Street {street}", "too far", "0"] += 1

check("--within", "50")
