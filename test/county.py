#!/usr/bin/env python3
"""Runs the built program on a county's worth of addresses, with mistakes planted among them."""
import collections
from support import program
from support.records import Address, Block

STREETS, BLOCKS, HOUSES_A_SIDE = 2500, 10, 10
HIGHWAY_SEGMENTS = 10_000

blocks, addresses, expected = [], [], collections.Counter()

for street in range(STREETS):
    name, y = f"Street {street}", street * 1000
    for block in range(BLOCKS):
        base, x = block * 100, block * 1200
        is_backward = street % 10 == 0
        line = [(x + step * 200, y + step % 2 * 7) for step in range(7)]
        if is_backward:
            line.reverse()
            expected[name, "reverse line", str(block)] += 1
        blocks.append(Block(name, block, (base + 1, base + 99), (base + 2, base + 98), line))
        for at in range(HOUSES_A_SIDE):
            for number, offset in ((base + 2 * at + 1, 40), (base + 2 * at + 2, -40)):
                east, mistake = x + 100 + at * 100, None
                if street % 7 == 0 and number == 105:
                    offset, mistake = -offset, ("wrong side", "1")
                elif street % 11 == 0 and number == 302:
                    east, mistake = x + 750, ("out of order", "3")
                elif street % 13 == 0 and number == 509:
                    east, mistake = east + 1200, ("wrong block", "6")
                if mistake:
                    expected[(name, *mistake)] += 1
                addresses.append(Address(name, number, (east, y + offset)))

# One long block of switchbacks, drawn backward, at the edge of the grid. Each house is past the tip
# of a bend, where the line of one of the two segments would give the wrong side.
far = 10**18 - 10**7
corners = [(far + 10 * at, -far + 1000 * (at % 2)) for at in range(HIGHWAY_SEGMENTS + 1)]
blocks.append(Block("Highway", "h", (1, 99999), (2, 99998), corners[::-1]))
expected["Highway", "reverse line", "h"] += 1
for at, (x, y) in enumerate(corners[1:-1], 1):
    addresses.append(Address("Highway", at, (x + 4, y + (9 if at % 2 else -9))))

program.write_files(blocks, addresses)
program.expect_findings(expected)

# Each street but the one that starts there gets an address that was left at (0, 0).
for street in range(1, STREETS):
    addresses.append(Address(f"Street {street}", 98, (0, 0)))
    expected[f"Street {street}", "too far", "0"] += 1

program.write_files(blocks, addresses)
program.expect_findings(expected, "--within", "50")
