#!/usr/bin/env python3
"""Checks the places of ambiguous houses, on lines that loop, cross and go over themselves."""
import collections, csv, io, os, random, subprocess
from fractions import Fraction
from support import exact_geometry

random.seed(6)
expected = []
with open("streets.csv", "w") as streets, open("addresses.csv", "w") as addresses:
    print("street,block,left_from,left_to,right_from,right_to,line", file=streets)
    print("id,number,street,x,y", file=addresses)
    for street in range(800):
        scale = random.choice([1, 10**17])

        def random_point(reach):
            return random.randint(-reach, reach) * scale, random.randint(-reach, reach) * scale

        # A line keeps coming back to a few corners, three of which are in a row.
        x, y = random_point(1)
        corners = list({(x, y), (2 * x, 2 * y), (-x, -y), (0, 0), (scale, 3 * scale), random_point(3)})
        lines = []
        for block in range(random.randint(1, 2)):
            line = [random.choice(corners)]
            for _ in range(random.randint(2, 6)):
                line.append(random.choice([corner for corner in corners if corner != line[-1]]))
            lines.append(line)
            points = ", ".join(f"{x} {y}" for x, y in line)
            print(f'{street},{block},1,9,2,8,"{points}"', file=streets)
        for number in range(8):
            house = random_point(4)
            print(len(expected), number, street, *house, sep=",", file=addresses)
            expected.append(exact_geometry.passes(lines, house))


def run(*options):
    command = [os.environ["PROGRAM"], "--all", "--as-drawn", *options, "streets.csv", "addresses.csv"]
    ran = subprocess.run(command, capture_output=True, text=True)
    assert (ran.returncode, ran.stderr) == (1, ""), (ran.returncode, ran.stderr)
    return ran.stdout


rows = collections.defaultdict(list)
for row in csv.DictReader(io.StringIO(run("--csv"))):
    rows[int(row["id"])].append(row)
sentences = {int(line.split("(")[1].split(",")[0]): line for line in run().splitlines() if ", line " in line}

# An ambiguous house has each place once, where it first comes. Any other has just its first.
kinds = collections.Counter()
for id, passes in enumerate(expected):
    is_ambiguous = rows[id][0]["finding"] == "ambiguous"
    places = list(dict.fromkeys(passes)) if is_ambiguous else passes[:1]
    listed = [(int(row["block"]), row["side"], tuple(map(Fraction, row["nearest"][1:-1].split()))) for row in rows[id]]
    assert listed == places, (rows[id], passes)

    is_repeated = is_ambiguous and len(places) < len(passes)
    assert sentences[id].count(" at ") == len(places), (sentences[id], passes)
    assert ("). The line passes there more than once. " in sentences[id]) == is_repeated, (sentences[id], passes)
    kinds[is_repeated, len(places) > 1, any(x.denominator > 1 for _, _, (x, _) in places)] += 1

assert len(kinds) == 8 and min(kinds.values()) >= 10, kinds
