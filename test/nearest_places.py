#!/usr/bin/env python3
"""Compares the built program's nearest places with plain fractions, on small tangled streets."""
import random
from support import program
from support.exact_geometry import nearest_feet, side_of_line
from support.records import Address, Block, random_line

random.seed(1)


def random_point(scale):
    return random.randint(-6, 6) * scale, random.randint(-6, 6) * scale


def random_lines(scale):
    lines, joint = [], random_point(scale)
    for _ in range(random.randint(1, 3)):
        line = random_line(joint, 4, lambda: random_point(scale))
        joint = line[-1]
        lines.append(line[::-1] if random.random() < 0.3 else line)
    return lines


def nearest(lines, house):
    """Each nearest (block, place, side). The side is None at a corner or an end."""
    return [
        (foot.block, foot.place, None if foot.place in foot.segment else side_of_line(*foot.segment, house))
        for foot in nearest_feet(lines, house)
    ]


blocks, addresses, expected = [], [], {}
for street in range(2000):
    scale = random.choice([1, 10**17])
    lines = random_lines(scale)
    blocks += [Block(street, block, (1, 9), (2, 8), line) for block, line in enumerate(lines)]
    for number in range(8):
        address = Address(street, number, random_point(scale), str(len(addresses)))
        addresses.append(address)
        expected[address.id] = nearest(lines, address.point)

program.write_files(blocks, addresses)
_, listed = program.sheet("--all", "--as-drawn")

for id, spots in expected.items():
    rows = listed[id]
    places = {(int(row["block"]), program.place_in(row)) for row in rows}
    all_places = {(block, place) for block, place, _ in spots}
    if rows[0]["finding"] == "ambiguous":
        assert len(spots) > 1 and places == all_places, (rows, spots)
    else:
        assert len(rows) == 1 and places <= all_places, (rows, spots)

    for block, _, side in spots:
        assert any(int(row["block"]) == block and side in (None, row["side"]) for row in rows), (rows, spots)
