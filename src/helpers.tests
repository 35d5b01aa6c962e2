// Shorthand for writing streets in tests.
import ./geometry { Coordinate, Point }
import ./streets { Block, HouseNumber, Range, Street }
import ./verdicts { House }

// A grid this small is full of ties, touches and sharp bends.
pub type Small = Int where -5 <= it <= 5
pub data Dot { x: Small, y: Small }

pub fn Dot.point(self) -> Point { Point { x: @x, y: @y } }

pub fn points(pairs: [(Coordinate, Coordinate)]) -> List<Point> {
  pairs.map(((x, y)) => Point { x, y })
}

// A block with 1 to 99 on its left, and 2 to 98 on its right, plus a number of hundreds.
pub fn block(hundreds: Int, corners: [Point]) -> Block {
  base = hundreds * 100
  Block {
    id: "{hundreds}",
    left: Range { from: base + 1, to: base + 99 },
    right: Range { from: base + 2, to: base + 98 },
    line: streets.line_through(corners) else panic("a test's line has two different points"),
  }
}

pub fn street(lines: [List<(Coordinate, Coordinate)>]) -> Street {
  Street { name: "Oak", blocks: List.filled_by(lines.size, at => block(at, points(lines[at]))) }
}

// Two joined blocks, both drawn to the east.
pub fn straight() -> Street { street([[(0, 0), (100, 0)], [(100, 0), (200, 0)]]) }

// Each house's number, x and y.
pub type HouseRows = List<(HouseNumber, Coordinate, Coordinate)>

pub fn houses(rows: HouseRows) -> List<House> {
  rows.map(((number, x, y)) => House { number, point: Point { x, y } })
}
