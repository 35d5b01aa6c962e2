#!/usr/bin/env python3
"""Checks what must hold of --repair, from the files that go in to the list and the file that come out.

Each street begins sound, and gets flipped blocks, short or arbitrary ranges, and strays.
"""
import collections, os, random
from support import program
from support.records import STREETS_HEADER, Address, Block, block_row

random.seed(4)
ERRORS = {"wrong side", "wrong block", "out of range", "out of order"}
SIDES = "left", "right"


def flipped(block, finding, side=""):
    if finding == "reverse line":
        return block._replace(line=block.line[::-1])
    if finding == "swap sides":
        return block._replace(left=block.right, right=block.left)
    assert finding == "swap from and to", finding
    return block._replace(**{own: getattr(block, own)[::-1] for own in SIDES if side in ("", own)})


blocks, addresses = [], []
for street in (f"road {n}" for n in range(800)):
    for at in range(random.randint(1, 4)):
        x = 40 * at
        line, ranges = [(x, 0), (x + 20, 2), (x + 20, 2), (x + random.choice([39, 40, 40]), 0)], []
        for parity, y in ((1, 5), (0, -5)):
            numbers = sorted(2 * (8 * at + random.randrange(12)) + parity for _ in range(5))
            ends = random.choice([(numbers[0], numbers[-1]), sorted(random.sample(numbers, 2)), random.sample(range(70), 2), ("", "")])
            ranges.append(tuple(ends))
            for place, number in enumerate(numbers):
                if random.random() < 0.6:
                    point = (x + 4 + 8 * place, y) if random.random() < 0.9 else (random.randrange(0, 80, 10), random.choice([-5, 0, 5]))
                    addresses.append(Address(street, number, point, f"P{len(addresses)}"))
        block = Block(street, f"B{at}", *ranges, line)
        if random.random() < 0.6:
            block = flipped(block, random.choice(["reverse line", "swap sides", "swap from and to"]), random.choice(["", *SIDES]))
        blocks.append(block)


def awkward_streets_text(blocks):
    """With a byte-order mark, CR LF, blank rows and a cell that spans lines, which all have to be kept."""
    rows = (f'"01\n234",{block_row(block, "LINESTRING ({})")}\r\n\n' for block in blocks)
    return f"\ufeffzip,{STREETS_HEADER}\r\n" + "".join(rows)


def sheet(*options, streets="streets.csv"):
    """The rows of the repairs, and those of the addresses."""
    rows = list(program.csv_rows("--all", *options, streets=streets))
    return [row for row in rows if not row["id"]], [row for row in rows if row["id"]]


def repair():
    random.shuffle(blocks)
    random.shuffle(addresses)
    program.write_files(blocks, addresses, awkward_streets_text)
    return sheet("--repair", "fixed.csv")


repairs, findings = repair()
kinds = collections.Counter((row["finding"], row["side"]) for row in repairs)
assert len(kinds) == 7 and min(kinds.values()) >= 10, kinds

# The repairs are in the order of the streets file, with a block's extensions last and left first.
position = {(block.street, block.id): at for at, block in enumerate(blocks)}
listed = [(row["street"], position[row["street"], row["block"]], row["belongs"] and row["side"]) for row in repairs]
assert listed == sorted(set(listed))

# The file has just the repairs that are listed, and the report for people lists the same ones.
mended, sentences = list(blocks), []
for row in repairs:
    at, side, block = position[row["street"], row["block"]], row["side"], f"block {row['block']}"
    if row["finding"] == "extend range":
        mended[at] = mended[at]._replace(**{side: tuple(map(int, row["belongs"].split(" to ")))})
        sentences.append(f"  Extend the {side} range of {block} to run from {row['belongs']}.")
        continue
    mended[at] = flipped(mended[at], row["finding"], side)
    sentences.append({
        "reverse line": f"  Reverse the line of {block}.",
        "swap sides": f"  Swap the left and right ranges of {block}.",
        "swap from and to": f"  Swap from and to {f'on the {side} of' if side else 'in'} {block}.",
    }[row["finding"]])

assert program.read_file("fixed.csv") == awkward_streets_text(mended)
os.remove("fixed.csv")
report = program.run("--all", "--repair", "fixed.csv").splitlines()
assert [line for line in report if line.startswith(("  Reverse", "  Swap", "  Extend"))] == sentences

# Checking the file gives exactly the findings that were said to remain, in either form.
assert sheet("--as-drawn", streets="fixed.csv") == ([], [{**row, "as_drawn": row["finding"]} for row in findings])
remaining = [line.removesuffix(" The faulty record was hiding this.") for line in report if ", line " in line]
assert remaining == [line for line in program.run("--all", "--as-drawn", streets="fixed.csv").splitlines() if ", line " in line]

# A street is changed only if it gains two.
drawn = {row["id"]: row["finding"] for row in sheet("--as-drawn")[1]}
before, after = collections.defaultdict(list), collections.defaultdict(list)
for id, row in {row["id"]: row for row in findings}.items():
    assert row["as_drawn"] == drawn[id], row
    for errors, finding in ((before, drawn[id]), (after, row["finding"])):
        if finding in ERRORS:
            errors[row["street"]].append(row["number"])
for street in {row["street"] for row in repairs}:
    assert len(after[street]) + 2 <= len(before[street]) and len(set(after[street])) + 2 <= len(set(before[street])), street


def homes(blocks):
    """For each number on each street, the block of every range that has it."""
    found = collections.defaultdict(list)
    for block in blocks:
        for ends in (own for own in (block.left, block.right) if own not in (("", ""), (0, 0))):
            for number in range(min(ends), max(ends) + 1, 1 if sum(ends) % 2 else 2):
                found[block.street, number].append(block.id)
    return found


# No number is dropped, and one that's added is in just one range.
was, now = homes(blocks), homes(mended)
assert all(now[key] == own for key, own in was.items())
assert all(len(own) == 1 for key, own in now.items() if key not in was)


def unordered(rows):
    return sorted(sorted({**row, "line": "", "belongs": sorted(row["belongs"].split(" or "))}.items()) for row in rows)


# The order of the rows, in either file, changes no repair or verdict.
for _ in range(3):
    os.remove("fixed.csv")
    assert list(map(unordered, repair())) == [unordered(repairs), unordered(findings)]
