#!/usr/bin/env python3
"""Checks the places of ambiguous houses, on lines that loop, cross and go over themselves."""
import collections, random
from support import exact_geometry, program
from support.records import Address, Block

random.seed(6)


def random_point(reach, scale):
    return random.randint(-reach, reach) * scale, random.randint(-reach, reach) * scale


blocks, addresses, expected = [], [], {}
for street in range(800):
    scale = random.choice([1, 10**17])

    # A line keeps coming back to a few corners, three of which are in a row.
    x, y = random_point(1, scale)
    corners = list({(x, y), (2 * x, 2 * y), (-x, -y), (0, 0), (scale, 3 * scale), random_point(3, scale)})
    lines = []
    for block in range(random.randint(1, 2)):
        line = [random.choice(corners)]
        for _ in range(random.randint(2, 6)):
            line.append(random.choice([corner for corner in corners if corner != line[-1]]))
        lines.append(line)
        blocks.append(Block(street, block, (1, 9), (2, 8), line))
    for number in range(8):
        address = Address(street, number, random_point(4, scale), str(len(addresses)))
        addresses.append(address)
        expected[address.id] = exact_geometry.passes(lines, address.point)

program.write_files(blocks, addresses)
_, rows = program.sheet("--all", "--as-drawn")
report = program.run("--all", "--as-drawn").splitlines()
sentences = {line.split("(")[1].split(",")[0]: line for line in report if ", line " in line}

# An ambiguous house has each place once, where it first comes. Any other has just its first.
kinds = collections.Counter()
for id, passes in expected.items():
    is_ambiguous = rows[id][0]["finding"] == "ambiguous"
    places = list(dict.fromkeys(passes)) if is_ambiguous else passes[:1]
    listed = [(int(row["block"]), row["side"], program.place_in(row)) for row in rows[id]]
    assert listed == places, (rows[id], passes)

    is_repeated = is_ambiguous and len(places) < len(passes)
    assert sentences[id].count(" at ") == len(places), (sentences[id], passes)
    assert ("). The line passes there more than once. " in sentences[id]) == is_repeated, (sentences[id], passes)
    kinds[is_repeated, len(places) > 1, any(x.denominator > 1 for _, _, (x, _) in places)] += 1

assert len(kinds) == 8 and min(kinds.values()) >= 10, kinds
