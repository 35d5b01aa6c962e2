#!/usr/bin/env python3
"""Repairs a county in which every street has every kind of mistake, and a road of very many blocks."""
from support import program
from support.records import Address, Block, streets_text

STREETS, BLOCKS, ROAD_BLOCKS = 2500, 10, 2000
faulty, sound, addresses = [], [], []


def add_street(name, blocks, houses_a_side):
    for block in range(blocks):
        base, x, last = block * 100, block * 1200, 2 * houses_a_side
        left, right = (base + 1, base + last - 1), (base + 2, base + last)
        line = [(x + step * 400, step % 2 * 7) for step in range(4)]
        sound.append(Block(name, block, left, right, line))

        right = right[0], right[1] - 4
        if block % 4 == 0:
            line = line[::-1]
        elif block % 4 == 1:
            left, right = right, left
        elif block % 4 == 2:
            left, right = left[::-1], right[::-1]
        else:
            left = left[::-1]
        faulty.append(Block(name, block, left, right, line))
        for at in range(last):
            addresses.append(Address(name, base + 1 + at, (x + 100 + at * 50, -40 if at % 2 else 40)))


for street in range(STREETS):
    add_street(f"Street {street}", BLOCKS, 10)
add_street("Road", ROAD_BLOCKS, 4)

program.write_files(faulty, addresses)
listed = program.run("--repair", "fixed.csv")
assert listed.endswith(" 0 to correct, 0 undecided.\n"), listed[-200:]
assert program.read_file("fixed.csv") == streets_text(sound)
