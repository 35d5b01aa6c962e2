fn numbers(from: HouseNumber, to: HouseNumber) -> List<Int> {
  List.filled_by(12, number => number).filter(number => Range { from, to }.has(number))
}

test "a range keeps to the parity of its ends, whichever way it runs" {
  expect numbers(3, 9) == [3, 5, 7, 9]
  expect numbers(8, 2) == [2, 4, 6, 8]
  expect numbers(4, 7) == [4, 5, 6, 7]
  expect numbers(5, 5) == [5]
}

test "a line skips repeated points, and needs two different ones" {
  (a, b) = (Point { x: 0, y: 0 }, Point { x: 3, y: 4 })
  expect line_through([a, a, b, b]) is some(line) and line == [Segment { from: a, to: b }]
  expect line_through([a, a]) is none
  expect line_through([]) is none
}
