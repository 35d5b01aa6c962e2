#!/usr/bin/env python3
"""Checks what must hold of --within against plain fractions, with each option, at two scales.

Houses stand on a grid of whole steps, where many are exactly D away, or one unit off it.
"""
import collections, random
from support import program
from support.exact_geometry import squared_distance
from support.records import Address, Block, random_line

random.seed(5)


def places(own):
    return [(row["block"], row["side"], row["nearest"], row["belongs"]) for row in own]


def check(step):
    def random_point(jitter):
        return tuple(random.randint(-6, 6) * step + random.choice(jitter) for _ in "xy")

    blocks, addresses, lines_of = [], [], collections.defaultdict(list)
    for street in range(600):
        joint = random_point([0])
        for block in range(random.randint(1, 3)):
            line, base = random_line(joint, 3, lambda: random_point([0])), 4 * block
            joint = line[-1]
            lines_of[street].append(line)
            blocks.append(Block(street, block, (base + 1, base + 3), (base + 2, base + 4), line))
        for _ in range(16):
            addresses.append(Address(street, random.randint(1, 16), random_point([-1, 0, 0, 1]), str(len(addresses))))

    program.write_files(blocks, addresses)
    distances = {it.id: squared_distance(lines_of[it.street], it.point) for it in addresses}
    plain = program.sheet("--all", "--as-drawn")[1]
    for radius in (2 * step, 5 * step):
        within = "--within", str(radius)
        assert list(distances.values()).count(radius**2) >= 10
        far = {id for id, own in plain.items() if distances[id] > radius**2}
        tied = {id for id, own in plain.items() if own[0]["finding"] == "ambiguous"}
        assert len(far & tied) >= 10 and len(far - tied) >= 100

        # Just the far ones are too far, before and after any advice, and just the tied ones ambiguous.
        for options in (["--as-drawn"], [], ["--repair", f"fixed-{radius}.csv"]):
            advice, rows = program.sheet("--all", *within, *options)
            assert rows.keys() == plain.keys() and bool(advice) == (options != ["--as-drawn"])
            for column in ("finding", "as_drawn"):
                for finding, ids in (("too far", far - tied), ("ambiguous and too far", far & tied), ("ambiguous", tied - far)):
                    assert {id for id, own in rows.items() if any(row[column] == finding for row in own)} == ids, finding

        # An extension ends at its old end, or at a house that's near and is then correct.
        passed = {(row["street"], row["block"], row["side"], row["number"]) for [row, *_] in rows.values() if row["finding"] == "correct"}
        extensions = [row for row in advice if row["finding"] == "extend range"]
        assert extensions
        for row in extensions:
            for end in row["belongs"].split(" to "):
                assert (int(end) - 1) // 4 == int(row["block"]) or (row["street"], row["block"], row["side"], end) in passed, row

        # Checking the repaired file gives exactly the findings that were said to remain.
        remaining = {id: [{**row, "as_drawn": row["finding"]} for row in own] for id, own in rows.items()}
        assert program.sheet("--all", *within, "--as-drawn", streets=f"fixed-{radius}.csv") == ([], remaining)

        # No house moves, and a near one's finding can only change in its order.
        for id, own in program.sheet("--all", *within, "--as-drawn")[1].items():
            findings = {own[0]["finding"], plain[id][0]["finding"]}
            assert places(own) == places(plain[id]), own
            assert id in far or len(findings) == 1 or findings == {"correct", "out of order"}, own

    # A distance that leaves no house out changes nothing.
    if step == 1:
        assert program.sheet("--all", "--within", "9" * 18) == program.sheet("--all")


check(1)
check(10**17 + 3)
