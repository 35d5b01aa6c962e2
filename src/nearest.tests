import ./geometry { Coordinate }

fn segment(x1: Coordinate, y1: Coordinate, x2: Coordinate, y2: Coordinate) -> Segment {
  Segment { from: Point { x: x1, y: y1 }, to: Point { x: x2, y: y2 } }
}

test "a long segment wins over one whose ends are nearer" {
  segments = [segment(0, 9, 1, 9), segment(-1000, 0, 1000, 0)]
  expect nearest_segments(segments, Point { x: 0, y: 4 }) == [1]
}

test "a tie between a slope and a corner is found" {
  segments = [segment(-3, -4, -9, -4), segment(50, 0, 60, 0), segment(-1, 7, 7, 1)]
  expect nearest_segments(segments, Point { x: 0, y: 0 }) == [0, 2]
}
