#!/usr/bin/env python3
"""Repairs a county in which every street has every kind of mistake, and a road of very many blocks."""
import os, subprocess, time

STREETS, BLOCKS, ROAD_BLOCKS = 2500, 10, 2000
header = "street,block,left_from,left_to,right_from,right_to,line\n"
faulty, sound, addresses = [header], [header], ["number,street,x,y\n"]


def add_street(name, blocks, houses_a_side):
    for block in range(blocks):
        base, x, last = block * 100, block * 1200, 2 * houses_a_side
        left, right = [base + 1, base + last - 1], [base + 2, base + last]
        line = [f"{x + step * 400} {step % 2 * 7}" for step in range(4)]

        def row():
            return f'{name},{block},{left[0]},{left[1]},{right[0]},{right[1]},"{", ".join(line)}"\n'

        sound.append(row())
        right[1] -= 4
        if block % 4 == 0:
            line.reverse()
        elif block % 4 == 1:
            left, right = right, left
        elif block % 4 == 2:
            left.reverse()
            right.reverse()
        else:
            left.reverse()
        faulty.append(row())
        for at in range(last):
            addresses.append(f"{base + 1 + at},{name},{x + 100 + at * 50},{-40 if at % 2 else 40}\n")


for street in range(STREETS):
    add_street(f"Street {street}", BLOCKS, 10)
add_street("Road", ROAD_BLOCKS, 4)

for path, lines in (("streets.csv", faulty), ("addresses.csv", addresses)):
    with open(path, "w") as file:
        file.writelines(lines)

start = time.monotonic()
run = subprocess.run([os.environ["PROGRAM"], "--repair", "fixed.csv", "streets.csv", "addresses.csv"], capture_output=True, text=True)
print(f"{len(addresses) - 1} addresses in {time.monotonic() - start:.1f} s")
assert (run.returncode, run.stderr) == (1, ""), (run.returncode, run.stderr)
assert run.stdout.endswith(" 0 to correct, 0 undecided.\n"), run.stdout[-200:]
with open("fixed.csv") as file:
    assert file.readlines() == sound
