#!/usr/bin/env python3
"""Checks what must hold of --within against plain fractions, with each option, at two scales.

Houses stand on a grid of whole steps, where many are exactly D away, or one unit off it.
"""
import collections, csv, io, os, random, subprocess
from support.exact_geometry import squared_distance

random.seed(5)
Address = collections.namedtuple("Address", "street number point")


def sheet(*options):
    """The rows of the repairs, and each address's rows by its id."""
    command = [os.environ["PROGRAM"], "--csv", "--all", *options, "addresses.csv"]
    ran = subprocess.run(command, capture_output=True, text=True)
    assert (ran.returncode, ran.stderr) == (1, ""), (ran.returncode, ran.stderr)
    rows = collections.defaultdict(list)
    for row in csv.DictReader(io.StringIO(ran.stdout)):
        rows[row["id"]].append(row)
    return rows.pop("", []), {int(id): own for id, own in rows.items()}


def places(own):
    return [(row["block"], row["side"], row["nearest"], row["belongs"]) for row in own]


def check(step):
    def random_point(jitter):
        return tuple(random.randint(-6, 6) * step + random.choice(jitter) for _ in "xy")

    lines_of, addresses = collections.defaultdict(list), []
    with open("streets.csv", "w") as file:
        print("street,block,left_from,left_to,right_from,right_to,line", file=file)
        for street in range(600):
            joint = random_point([0])
            for block in range(random.randint(1, 3)):
                line, size = [joint], random.randint(2, 3)
                while len(line) < size:
                    if (point := random_point([0])) != line[-1]:
                        line.append(point)
                joint = line[-1]
                lines_of[street].append(line)
                points = ", ".join(f"{x} {y}" for x, y in line)
                print(f'{street},{block},{4 * block + 1},{4 * block + 3},{4 * block + 2},{4 * block + 4},"{points}"', file=file)
            addresses += [Address(street, random.randint(1, 16), random_point([-1, 0, 0, 1])) for _ in range(16)]

    with open("addresses.csv", "w") as file:
        print("id,street,number,x,y", file=file)
        for id, it in enumerate(addresses):
            print(id, it.street, it.number, *it.point, sep=",", file=file)

    distances = [squared_distance(lines_of[it.street], it.point) for it in addresses]
    plain = sheet("--as-drawn", "streets.csv")[1]
    for radius in (2 * step, 5 * step):
        within = "--within", str(radius)
        assert distances.count(radius**2) >= 10
        far = {id for id, own in plain.items() if distances[id] > radius**2}
        tied = {id for id, own in plain.items() if own[0]["finding"] == "ambiguous"}
        assert len(far & tied) >= 10 and len(far - tied) >= 100

        # Just the far ones are too far, before and after any advice, and just the tied ones ambiguous.
        for options in (["--as-drawn"], [], ["--repair", f"fixed-{radius}.csv"]):
            advice, rows = sheet(*within, *options, "streets.csv")
            assert rows.keys() == plain.keys() and bool(advice) == (options != ["--as-drawn"])
            for column in ("finding", "as_drawn"):
                for finding, ids in (("too far", far - tied), ("ambiguous and too far", far & tied), ("ambiguous", tied - far)):
                    assert {id for id, own in rows.items() if any(row[column] == finding for row in own)} == ids, finding

        # An extension ends at its old end, or at a house that's near and is then correct.
        passed = {(row["street"], row["block"], row["side"], row["number"]) for [row, *_] in rows.values() if row["finding"] == "correct"}
        extensions = [row for row in advice if row["finding"] == "extend range"]
        assert extensions
        for row in extensions:
            for end in row["belongs"].split(" to "):
                assert (int(end) - 1) // 4 == int(row["block"]) or (row["street"], row["block"], row["side"], end) in passed, row

        # Checking the repaired file gives exactly the findings that were said to remain.
        remaining = {id: [{**row, "as_drawn": row["finding"]} for row in own] for id, own in rows.items()}
        assert sheet(*within, "--as-drawn", f"fixed-{radius}.csv") == ([], remaining)

        # No house moves, and a near one's finding can only change in its order.
        for id, own in sheet(*within, "--as-drawn", "streets.csv")[1].items():
            findings = {own[0]["finding"], plain[id][0]["finding"]}
            assert places(own) == places(plain[id]), own
            assert id in far or len(findings) == 1 or findings == {"correct", "out of order"}, own

    # A distance that leaves no house out changes nothing.
    if step == 1:
        assert sheet("--within", "9" * 18, "streets.csv") == sheet("streets.csv")


check(1)
check(10**17 + 3)
