"""A house's nearest places by plain fractions, for the scripts to compare with."""
from fractions import Fraction


def side_of_line(a, b, point):
    area = (b[0] - a[0]) * (point[1] - a[1]) - (b[1] - a[1]) * (point[0] - a[0])
    return "left" if area > 0 else "right" if area < 0 else ""


def passes(lines, house):
    """Each time that a line passes a nearest place, in order, as (line's index, side, place).

    The two segments of a corner are one pass, unless they give different sides.
    """
    found = []
    for block, line in enumerate(lines):
        for at, (a, b) in enumerate(zip(line, line[1:])):
            dx, dy = b[0] - a[0], b[1] - a[1]
            share = min(1, max(0, Fraction((house[0] - a[0]) * dx + (house[1] - a[1]) * dy, dx * dx + dy * dy)))
            x, y = a[0] + share * dx, a[1] + share * dy
            found.append(((x - house[0]) ** 2 + (y - house[1]) ** 2, block, at + share, a, b, (x, y)))

    least, by_station = min(found)[0], {}
    segments = [pair for line in lines for pair in zip(line, line[1:])]
    for distance, block, station, a, b, place in found:
        if distance == least:
            arms = [end for pair in segments if place in (a, b) and place in pair for end in pair]
            turns = {side_of_line(a, b, arm) for arm in arms} - {""}
            is_outside_bend = len(turns) == 1 and place != house
            side = ({"left", "right"} - turns).pop() if is_outside_bend else side_of_line(a, b, house)
            by_station[block, station, side] = block, side, place
    return list(by_station.values())
