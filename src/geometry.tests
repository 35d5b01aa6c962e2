fn point(x: Coordinate, y: Coordinate) -> Point { Point { x, y } }

const eastward = Segment { from: point(0, 0), to: point(10, 0) }

test "the foot stays on the segment" {
  expect eastward.foot(point(3, 7)) == 30
  expect eastward.foot(point(-3, 7)) == 0
  expect eastward.foot(point(13, -7)) == 100
}

test "a distance past the end is measured to the end" {
  expect eastward.distance(point(13, 4)).compare(eastward.distance(point(2, -5))) == 0
  expect eastward.distance(point(13, 4)).compare(eastward.distance(point(2, 4))) == 1
}

test "distances that differ in the 36th digit are told apart" {
  far = max_coordinate
  level = Segment { from: point(-far, -far), to: point(far, -far) }
  tilted = Segment { from: point(-far, -far), to: point(far, 1 - far) }
  house = point(-far, far)
  expect tilted.distance(house).compare(level.distance(house)) == -1
}

test "exactly the radius is within it, beside the segment or past its end" {
  house = each(point(2, -5), point(13, 4), point(-5, 0))
  expect eastward.is_within(5, house) and not eastward.is_within(4, house)
  expect eastward.is_within(0, point(3, 0)) and not eastward.is_within(0, point(11, 0))
}

test "the least excess over the largest radius is seen" {
  far = max_coordinate
  level = Segment { from: point(-far, 0), to: point(far - 1, 0) }
  expect level.is_within(far, point(far - 1, far)) and not level.is_within(far, point(far, far))

  diagonal = Segment { from: point(-far, -far), to: point(far, far) }
  expect diagonal.is_within(far, point(0, far)) and not diagonal.is_within(far, point(-far, far))
}
