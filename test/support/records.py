"""Streets and addresses for the scripts to make up, and the text of their files."""
import collections, random

STREETS_HEADER = "street,block,left_from,left_to,right_from,right_to,line"

# `left` and `right` are each (from, to), and `line` is a list of points.
Block = collections.namedtuple("Block", "street id left right line")
Address = collections.namedtuple("Address", "street number point id", defaults=[None])


def random_line(start, most_points, random_point):
    line, size = [start], random.randint(2, most_points)
    while len(line) < size:
        if (point := random_point()) != line[-1]:
            line.append(point)
    return line


def block_row(block, line_format="{}"):
    ends = ",".join(map(str, (*block.left, *block.right)))
    points = ", ".join(f"{x} {y}" for x, y in block.line)
    return f'{block.street},{block.id},{ends},"{line_format.format(points)}"'


def streets_text(blocks):
    return "".join(f"{row}\n" for row in (STREETS_HEADER, *map(block_row, blocks)))


def addresses_text(addresses):
    """There's a column for ids only if the addresses have them."""
    rows = (f"{it.number},{it.street},{it.point[0]},{it.point[1]}\n" for it in addresses)
    if addresses[0].id is None:
        return "number,street,x,y\n" + "".join(rows)
    return "id,number,street,x,y\n" + "".join(f"{it.id},{row}" for it, row in zip(addresses, rows))
