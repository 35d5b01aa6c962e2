import ./geometry { Coordinate }
import ./helpers { Dot, Small, points, street }

fn label(spot: Spot) -> Text { "{spot.block} {spot.side?.name else "none"}" }

// Each house's block and side, with every candidate if it's ambiguous.
fn placed(oak: Street, houses: [(Coordinate, Coordinate)], radius: Radius? = none) -> List<Text> {
  place(oak, points(houses), radius).map(placement => {
    labels = match placement.position {
      :sure(spot) => label(spot)
      :ambiguous(spots) => spots.map(label).join(" or ")
    }

    if placement.is_far { "far {labels}" } else { labels }
  })
}

test "a house goes to its nearest block" {
  oak = street([[(0, 0), (10, 0)], [(10, 0), (20, 0)]])
  expect placed(oak, [(9, 3), (11, -3), (15, 0), (25, 0)])
    == ["0 left", "1 right", "1 none", "1 none"]
}

test "a house abreast of a joint is ambiguous" {
  oak = street([[(0, 0), (10, 0)], [(10, 0), (20, 0)]])
  expect placed(oak, [(10, 3)]) == ["0 left or 1 left"]
}

test "the two segments of one sharp bend agree" {
  oak = street([[(0, 0), (100, 0), (0, 10)]])
  expect placed(oak, [(105, 8), (105, 0), (105, -8)]) == ["0 right", "0 right", "0 right"]
}

test "a sharp bend between two blocks gives the outer side of each" {
  expect placed(street([[(0, 0), (100, 0)], [(100, 0), (0, 10)]]), [(105, 8)])
    == ["0 right or 1 right"]
  expect placed(street([[(0, 0), (100, 0)], [(0, 10), (100, 0)]]), [(105, 8)])
    == ["0 right or 1 left"]
}

test "a line that doubles back on itself has no one side" {
  expect placed(street([[(0, 0), (10, 0), (5, 0)]]), [(7, 2), (2, 2)])
    == ["0 left or 0 right", "0 left"]
}

test "past a fork, the outer arms give their outer sides, and the middle one its line's" {
  fork = street([[(-10, 5), (0, 0)], [(-10, 0), (0, 0)], [(-10, -5), (0, 0)]])
  expect placed(fork, [(5, 4), (5, 0), (5, -4)]) == [
    "0 left or 1 left or 2 right",
    "0 left or 1 none or 2 right",
    "0 left or 1 right or 2 right",
  ]
}

test "a house abreast of the seam of a loop is ambiguous once it has a neighbor" {
  ring = street([[(0, 0), (10, 0), (10, 10), (0, 0)]])
  expect placed(ring, [(-2, -1), (5, 1)]) == ["0 right", "0 left"]
  expect placed(ring, [(-2, -1), (5, -1)]) == ["0 right or 0 right", "0 right"]
}

test "a tie inside a bend only matters if a neighbor stands between its places" {
  oak = street([[(0, 0), (100, 0), (100, 100)]])
  expect placed(oak, [(80, 20), (80, 20), (50, 5), (90, -5)])
    == ["0 left", "0 left", "0 left", "0 right"]
  expect placed(oak, [(80, 20), (90, 5)]) == ["0 left or 0 left", "0 left"]
  expect placed(oak, [(80, 20), (80, 5)]) == ["0 left or 0 left", "0 left"]
}

test "a house is far only if every block is" {
  oak = street([[(0, 0), (100, 0)], [(100, 0), (100, 100)]])
  expect placed(oak, [(10, 5), (10, 6), (95, 90), (-6, 0)], 5)
    == ["0 left", "far 0 left", "1 left", "far 0 none"]
}

test "a far house with conflicting places keeps them all, and one whose places agree has one" {
  expect placed(street([[(0, 0), (10, 0)], [(10, 0), (20, 0)]]), [(10, 900)], 5)
    == ["far 0 left or 1 left"]
  expect placed(street([[(0, 0), (100, 0), (0, 10)]]), [(900, 8)], 5) == ["far 0 right"]
}

test "a far house is still a neighbor between the places of a tie" {
  ring = street([[(0, 0), (10, 0), (10, 10), (0, 0)]])
  expect placed(ring, [(-2, -1), (5, -900)], 5) == ["0 right or 0 right", "far 0 right"]
}

// The side of a house that has the street to itself, and has to have just one place.
fn side_alone(oak: Street, house: Point) -> Side? {
  placement = place(oak, [house])[0]
  expect not placement.is_far
  (placement.spot() else panic("the house is ambiguous")).side
}

fn twice_area(a: Point, b: Point, c: Point) -> Int {
  a.x * (b.y - c.y) + b.x * (c.y - a.y) + c.x * (a.y - b.y)
}

// The answer comes from areas, with no nearest place. The loop's own joint is one of the bends.
test "round a counterclockwise triangle, left is inside" (first: Dot, second: Dot, third: Dot) {
  (a, b, c) = (first.point(), second.point(), third.point())
  whole = twice_area(a, b, c)
  if whole == 0 { return }

  (inner, outer) = if whole > 0 { (Side.left, Side.right) } else { (Side.right, Side.left) }
  oak = Street { name: "Oak", blocks: [helpers.block(0, [a, b, c, a])] }
  for x in -7..=7 {
    for y in -7..=7 {
      house = Point { x, y }
      parts = [twice_area(house, b, c), twice_area(a, house, c), twice_area(a, b, house)]
      is_outside = parts.sum(part => part.abs()) > whole.abs()
      expected: Side? = if is_outside { outer } else if parts.has(0) { none } else { inner }
      expect side_alone(oak, house) == expected
    }
  }
}

test "beside an eastward zigzag, left is north" (heights: [Small; 6], house: Dot) {
  // The ends run level and far out, and the corners are two apart, from x = -5 to 5.
  var corners = [Point { x: -99, y: heights[0] * 4 }] + List<Point>()
  for at, height in heights { corners.push(Point { x: 2 * at - 5, y: height * 4 }) }
  corners.push(Point { x: 99, y: heights[5] * 4 })

  oak = Street { name: "Oak", blocks: [helpers.block(0, corners)] }
  level = 2 * (heights[(house.x + 5) / 2] + heights[(house.x + 6) / 2])
  y = house.y * 5
  expected: Side? = if y > level { :left } else if y < level { :right } else { none }
  expect side_alone(oak, Point { x: house.x, y }) == expected
}
