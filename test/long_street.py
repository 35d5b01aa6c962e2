#!/usr/bin/env python3
"""Runs the built program on a very long side, and on a road of very many blocks."""
import collections, random
from support import program
from support.records import Address, Block

random.seed(3)
UNITS, HOUSES, BLOCKS = 60_000, 20_000, 3_000
blocks, addresses, expected = [], [], collections.Counter()

# A misplaced building has more units than its side has houses, and each at a point of its own.
blocks.append(Block("Long", 0, (1, 99999), (2, 99998), [(0, 0), (100000, 0)]))
addresses += [Address("Long", 99999, (1 + at, 5)) for at in range(UNITS)]
addresses += [Address("Long", 2 * at + 1, (1 + UNITS + at, 5)) for at in range(HOUSES)]
expected["Long", "out of order", "0"] = UNITS

# Each block looks backward by its one house. The first half are joined, and the rest miss by a unit.
for block in range(BLOCKS):
    base, x, is_joined = block * 100, block * 10, block < BLOCKS // 2
    line = [(x + 10, 0), (x if is_joined else x + 1, 0)]
    blocks.append(Block("Road", block, (base + 1, base + 99), (base + 2, base + 98), line))
    addresses.append(Address("Road", base + 1, (x + 5, 2)))
    expected["Road", "reverse line" if is_joined else "wrong side", str(block)] = 1

program.write_files(random.sample(blocks, len(blocks)), random.sample(addresses, len(addresses)))
program.expect_findings(expected)
