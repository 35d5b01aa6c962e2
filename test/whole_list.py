#!/usr/bin/env python3
"""Checks the rules from the files that go in to the text that comes out, which no proof spans.

The streets are small and tangled, with ranges that rise, fall, overlap or are missing.
"""
import collections, random, re
from support import exact_geometry, program
from support.records import Address, Block, random_line

random.seed(2)
ERRORS = {"wrong side", "wrong block", "out of range", "out of order", "unknown street"}


def random_point():
    return random.randint(-6, 6), random.randint(-6, 6)


def random_range():
    return None if random.random() < 0.1 else tuple(random.sample(range(14), 2))


# An address has its number as it's written, such as 12A, and `numbers` has just the digits.
blocks, addresses, numbers = [], [], {}
for street in (f"road {n}" for n in range(600)):
    joint = random_point()
    for id in random.sample("abcde", random.randint(0, 4)):
        line = random_line(joint, 4, random_point)
        joint = random.choice(line)
        blocks.append(Block(street, id, random_range(), random_range(), line[:: random.choice([1, -1])]))
    for _ in range(random.randint(0, 30)):
        id = f"P{len(addresses)}"
        numbers[id] = random.randrange(15)
        label = f"{numbers[id]}{random.choice(['', '', 'A', ' 1/2'])}"
        addresses.append(Address(street, label, random_point(), id))

blocks_of = collections.defaultdict(list)
for block in blocks:
    blocks_of[block.street].append(block)


def key(name):
    return " ".join(name.lower().split())


def write_shuffled(blocks):
    """Shuffles the rows and respells the names each time. Returns each address's line, by its id."""
    def respelled(name):
        return random.choice([name, name.upper(), name.replace(" ", "  ")])

    def as_written(block):
        no_range = random.choice([("", ""), (0, 0)])
        return block._replace(street=respelled(block.street), left=block.left or no_range, right=block.right or no_range)

    written = [as_written(block) for block in random.sample(blocks, len(blocks))]
    shuffled = [it._replace(street=respelled(it.street)) for it in random.sample(addresses, len(addresses))]
    program.write_files(written, shuffled)
    return {it.id: line for line, it in enumerate(shuffled, 2)}


def sheet(*options):
    """Each address's rows by its id, and each street's blocks to reverse."""
    advice, rows = program.sheet(*options)
    to_reverse = {}
    for row in advice:
        assert row["finding"] == "reverse line", row
        to_reverse.setdefault(key(row["street"]), []).append(row["block"])
    return rows, to_reverse


def findings(rows):
    """What's said of each address, apart from what depends on the order of the files."""
    columns = "finding", "block", "side", "nearest", "out_of_order_with"
    return {id: {tuple(row[column] for column in columns) for row in own} for id, own in rows.items()}


def has(ends, number):
    return ends is not None and number in range(min(ends), max(ends) + 1, 1 if sum(ends) % 2 else 2)


def homes(address):
    sides = [(block, side) for block in blocks_of[address.street] for side in ("left", "right")]
    return {f"{block.id} {side}" for block, side in sides if has(getattr(block, side), numbers[address.id])}


def passes(address):
    """Its nearest places once the advice is taken, each as often as a line passes there."""
    backward = to_reverse.get(address.street, [])
    return exact_geometry.passes([it.line[::-1] if it.id in backward else it.line for it in blocks_of[address.street]], address.point)


def has_repeated_place(address):
    return len(set(passes(address))) < len(passes(address))


lines = write_shuffled(blocks)
rows, to_reverse = sheet("--all")
first = {id: own[0] for id, own in rows.items()}

# Every address is listed once, as itself, and its verdict agrees with the ranges in the file.
assert rows.keys() == lines.keys()
for address in addresses:
    own, belongs = rows[address.id], homes(address)
    for row in own:
        assert (key(row["street"]), row["number"], int(row["line"])) == (address.street, address.number, lines[address.id]), row
        assert set(filter(None, row["belongs"].split(" or "))) == belongs, (row, belongs)
        if not blocks_of[address.street]:
            allowed = {"unknown street"}
        elif len(own) > 1 or (row["finding"] == "ambiguous" and has_repeated_place(address)):
            allowed = {"ambiguous"}
        elif f"{row['block']} {row['side']}" in belongs:
            allowed = {"correct", "out of order"}
        elif any(home.split()[0] == row["block"] for home in belongs):
            allowed = {"wrong side" if row["side"] else "no side"}
        else:
            allowed = {"wrong block" if belongs else "out of range"}
        assert row["finding"] in allowed, (row, allowed)

kinds = collections.Counter(row["finding"] for row in first.values())
assert len(kinds) == 8 and min(kinds.values()) >= 20, kinds
assert any(len(ids) > 1 for ids in to_reverse.values())

# The list is in order of street and then number, with unknown streets last.
by_id = {address.id: address for address in addresses}
listed = [(row["finding"] == "unknown street", by_id[id].street, numbers[id]) for id, row in first.items()]
assert listed == sorted(listed)

# Without --all, just the houses that were correct all along are left out.
def outcome(row):
    if row["finding"] != "correct":
        return "to correct" if row["finding"] in ERRORS else "undecided"
    return "explained by a reversal" if row["as_drawn"] in ERRORS else "correct"


assert sheet() == ({id: own for id, own in rows.items() if outcome(own[0]) != "correct"}, to_reverse)


def rounded(exact):
    shown = tuple(round(part, 2) for part in exact)
    return f"{'' if shown == exact else 'about '}({float(shown[0]):g}, {float(shown[1]):g})"


def sentence(own):
    row = own[0]
    text = f"  {row['number']} ({row['id']}, line {row['line']}): "
    if row["finding"] == "unknown street":
        return text + f'there is no street "{row["street"]}".'
    relation = {"left": "left of", "right": "right of", "": "in line with"}
    places = [f"{relation[it['side']]} block {it['block']} at {rounded(program.place_in(it))}" for it in own]
    text += f"{row['finding']}. It stands {' or '.join(places)}."
    if row["finding"] == "ambiguous" and has_repeated_place(by_id[row["id"]]):
        text += " The line passes there more than once."
    if row["finding"] == "out of order":
        text += f" It and {row['out_of_order_with']} stand in the wrong order."
    elif row["finding"] not in ("correct", "no side"):
        belongs = re.sub(r"(\w) (left|right)", r"\2 of block \1", row["belongs"])
        text += f" Its number belongs {belongs}." if belongs else " No range has its number."
    if row["finding"] in ERRORS and row["as_drawn"] not in ERRORS:
        text += " The backward line was hiding this."
    return text


# The report for people says just what the sheet does.
sections = collections.defaultdict(list)
for own in rows.values():
    sections["On no known street" if own[0]["finding"] == "unknown street" else own[0]["street"]].append(own)

for options in ([], ["--all"]):
    expected = []
    for title, section in sections.items():
        body = [sentence(own) for own in section if options or own[0]["finding"] != "correct"]
        if ids := to_reverse.get(key(title)):
            before, after = (sum(own[0][column] in ERRORS for own in section) for column in ("as_drawn", "finding"))
            assert after + 2 <= before, title
            what = "line of block" if len(ids) == 1 else "lines of blocks"
            explained = [own[0]["number"] for own in section if outcome(own[0]) == "explained by a reversal"]
            body[:0] = [
                f"  Reverse the {what} {', '.join(ids)}. The street's errors fall from {before} to {after}.",
                f"  That explains {', '.join(explained)}.",
                *(["  Once it's reversed, with left and right as they are then:"] if body else []),
            ]
        expected += [title, *body, ""] if body else []
    totals = collections.Counter(map(outcome, first.values()))
    counts = (f"{totals[name]:,} {name}" for name in ("correct", "explained by a reversal", "to correct", "undecided"))
    expected.append(f"{len(addresses):,} addresses: {', '.join(counts)}.")
    printed = program.run(*options).splitlines()
    assert printed == expected, next(pair for pair in zip(printed + [None], expected + [None]) if pair[0] != pair[1])

# The order of the rows, in either file, changes no finding and no advice.
for _ in range(3):
    write_shuffled(blocks)
    again, again_to_reverse = sheet("--all")
    assert findings(again) == findings(rows)
    assert {name: sorted(ids) for name, ids in again_to_reverse.items()} == {name: sorted(ids) for name, ids in to_reverse.items()}

# What's said of the lines as they're drawn is what --as-drawn finds.
as_drawn, nothing = sheet("--all", "--as-drawn")
assert not nothing and all(as_drawn[id][0]["finding"] == row["as_drawn"] for id, row in first.items())

# Following the advice gives just the findings that were promised, and no more advice.
write_shuffled([it._replace(line=it.line[::-1]) if it.id in to_reverse.get(it.street, []) else it for it in blocks])
mended, nothing = sheet("--all")
assert not nothing and findings(mended) == findings(rows)
