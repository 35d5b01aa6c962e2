import ./geometry { Point }
import ./helpers

fn spot(line: List<(Coordinate, Coordinate)>, x: Coordinate, y: Coordinate) -> Spot {
  placement = placing.place(helpers.street([line]), [Point { x, y }])[0]
  placement.spot() else panic("there's one segment")
}

test "a place is rounded only for show" {
  expect for_people(spot([(0, 0), (100, 0)], 40, 7)) == "(40, 0)"
  expect for_people(spot([(0, 0), (-2, 2)], 0, 1)) == "(-0.5, 0.5)"
  expect for_people(spot([(0, 0), (3, -2)], 1, 0)) == "about (0.69, -0.46)"
  expect for_people(spot([(0, 0), (-1, 1000)], 0, 1)) == "about (0, 1)"
}

test "an exact place is in lowest terms" {
  expect exact(spot([(0, 0), (100, 0)], -40, 7)) == "(0 0)"
  expect exact(spot([(0, 0), (3, -2)], 1, 0)) == "(9/13 -6/13)"
}

test "places are the same only if they're exactly so" {
  // These are one point, on two segments of different lengths.
  (a, b) = (spot([(0, 0), (3, -2)], 1, 0), spot([(-3, 2), (6, -4)], 1, 0))
  expect distinct([a, b]) == Places { spots: [a], has_repeat: true }

  (c, d) = (spot([(0, 0), (-1, 1000)], -1, 1), spot([(0, 0), (-1, 2000)], -1, 1))
  expect for_people(c) == for_people(d) and distinct([c, d, c]).spots == [c, d]
}

fn shown(
  line: List<(Coordinate, Coordinate)>,
  houses: [(Coordinate, Coordinate)],
) -> (List<Text>, Bool) {
  places = places_of(placing.place(helpers.street([line]), helpers.points(houses))[0].position)
  (places.spots.map(exact), places.has_repeat)
}

test "a line passes a corner once, and the seam of a loop twice" {
  expect shown([(-9, 9), (0, 1), (9, 9), (9, -1), (-9, -1)], [(0, 0), (8, 4)])
    == (["(0 1)", "(0 -1)"], false)
  expect shown([(0, 0), (10, 0), (10, 10), (0, 0)], [(-2, -1), (5, -1)]) == (["(0 0)"], true)
}
