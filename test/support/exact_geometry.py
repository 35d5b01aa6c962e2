"""A house's nearest places by plain fractions, for the scripts to compare the program with.

It's worked out from the geometry alone, and has to stay independent of the program's code.
"""
import collections
from fractions import Fraction

# The nearest place on one segment. `block` is its line's index, and `station` is how many segments
# along that line it is.
Foot = collections.namedtuple("Foot", "squared_distance block station segment place")


def side_of_line(a, b, point):
    area = (b[0] - a[0]) * (point[1] - a[1]) - (b[1] - a[1]) * (point[0] - a[0])
    return "left" if area > 0 else "right" if area < 0 else ""


def nearest_feet(lines, house):
    """The foot on each segment that's as near to the house as any, in order."""
    feet = []
    for block, line in enumerate(lines):
        for at, (a, b) in enumerate(zip(line, line[1:])):
            dx, dy = b[0] - a[0], b[1] - a[1]
            share = min(1, max(0, Fraction((house[0] - a[0]) * dx + (house[1] - a[1]) * dy, dx * dx + dy * dy)))
            x, y = a[0] + share * dx, a[1] + share * dy
            feet.append(Foot((x - house[0]) ** 2 + (y - house[1]) ** 2, block, at + share, (a, b), (x, y)))

    least = min(foot.squared_distance for foot in feet)
    return [foot for foot in feet if foot.squared_distance == least]


def squared_distance(lines, house):
    return nearest_feet(lines, house)[0].squared_distance


def passes(lines, house):
    """Each time that a line passes a nearest place, in order, as (line's index, side, place).

    The two segments of a corner are one pass, unless they give different sides.
    """
    by_station = {}
    segments = [pair for line in lines for pair in zip(line, line[1:])]
    for _, block, station, (a, b), place in nearest_feet(lines, house):
        arms = [end for pair in segments if place in (a, b) and place in pair for end in pair]
        turns = {side_of_line(a, b, arm) for arm in arms} - {""}
        is_outside_bend = len(turns) == 1 and place != house
        side = ({"left", "right"} - turns).pop() if is_outside_bend else side_of_line(a, b, house)
        by_station[block, station, side] = block, side, place
    return list(by_station.values())
