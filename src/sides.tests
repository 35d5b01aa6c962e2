import ./geometry { Coordinate }

fn point(x: Coordinate, y: Coordinate) -> Point { Point { x, y } }

const eastward = Segment { from: point(0, 0), to: point(10, 0) }

test "north of an eastward street is its left" {
  expect side_of_street(eastward, point(5, 1), []) == :left
  expect side_of_street(eastward, point(5, -1), []) == :right
  expect side_of_street(eastward, point(5, 0), []) is none
}

test "past the tip of a sharp left turn, every house is on the right" {
  arms = [point(0, 0), point(0, 1)]
  expect side_of_street(eastward, point(15, each(-3, 0, 3)), arms) == :right
}

test "a house on the corner itself has no side" {
  expect side_of_street(eastward, point(10, 0), [point(0, 0), point(0, 1)]) is none
}

test "past a dead end, the last segment's line decides" {
  expect side_of_street(eastward, point(15, 3), [point(0, 0)]) == :left
  expect side_of_street(eastward, point(15, 0), [point(0, 0)]) is none
}

test "a house a billionth of a billionth of a unit off the line has a side" {
  far = 999_999_999_999_999_999
  slope = Segment { from: point(0, 0), to: point(far, far - 1) }
  expect side_of_street(slope, point(far - 1, far - 2), []) == :right
  expect side_of_street(slope, point(1, 1), []) == :left
}
