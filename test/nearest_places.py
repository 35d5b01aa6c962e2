#!/usr/bin/env python3
"""Compares the built program's nearest places with plain fractions, on small tangled streets."""
import collections, csv, io, os, random, subprocess
from fractions import Fraction
from support.exact_geometry import nearest_feet, side_of_line

random.seed(1)


def random_point(scale):
    return random.randint(-6, 6) * scale, random.randint(-6, 6) * scale


def random_lines(scale):
    lines, joint = [], random_point(scale)
    for _ in range(random.randint(1, 3)):
        line, size = [joint], random.randint(2, 4)
        while len(line) < size:
            if (point := random_point(scale)) != line[-1]:
                line.append(point)
        joint = line[-1]
        lines.append(line[::-1] if random.random() < 0.3 else line)
    return lines


def nearest(lines, house):
    """Each nearest (block, place, side). The side is None at a corner or an end."""
    return [
        (foot.block, foot.place, None if foot.place in foot.segment else side_of_line(*foot.segment, house))
        for foot in nearest_feet(lines, house)
    ]


expected = {}
with open("streets.csv", "w") as streets, open("addresses.csv", "w") as addresses:
    print("street,block,left_from,left_to,right_from,right_to,line", file=streets)
    print("id,number,street,x,y", file=addresses)
    for street in range(2000):
        scale = random.choice([1, 10**17])
        lines = random_lines(scale)
        for block, line in enumerate(lines):
            points = ", ".join(f"{x} {y}" for x, y in line)
            print(f'{street},{block},1,9,2,8,"{points}"', file=streets)
        for number in range(8):
            x, y = random_point(scale)
            print(f"{len(expected)},{number},{street},{x},{y}", file=addresses)
            expected[len(expected)] = nearest(lines, (x, y))

command = [os.environ["PROGRAM"], "--csv", "--all", "--as-drawn", "streets.csv", "addresses.csv"]
run = subprocess.run(command, capture_output=True, text=True)
assert (run.returncode, run.stderr) == (1, ""), (run.returncode, run.stderr)

listed = collections.defaultdict(list)
for row in csv.DictReader(io.StringIO(run.stdout)):
    listed[int(row["id"])].append(row)

for house, spots in expected.items():
    rows = listed[house]
    places = {(int(row["block"]), tuple(map(Fraction, row["nearest"][1:-1].split()))) for row in rows}
    all_places = {(block, place) for block, place, _ in spots}
    if rows[0]["finding"] == "ambiguous":
        assert len(spots) > 1 and places == all_places, (rows, spots)
    else:
        assert len(rows) == 1 and places <= all_places, (rows, spots)

    for block, _, side in spots:
        assert any(int(row["block"]) == block and side in (None, row["side"]) for row in rows), (rows, spots)
