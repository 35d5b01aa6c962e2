import ./geometry { Coordinate }
import ./helpers { Dot }
import ./streets { HouseNumber }

// The second block is drawn from east to west.
fn half_backward() -> Street { helpers.street([[(0, 0), (100, 0)], [(200, 0), (100, 0)]]) }

fn suggested(rows: [(HouseNumber, Coordinate, Coordinate)]) -> (List<Int>, Int)? {
  reversal = try review(half_backward(), helpers.houses(rows)).reversal
  (reversal.blocks.keys(), error_count(reversal.findings))
}

test "only the backward block is reversed" {
  expect suggested([(1, 10, 5), (101, 110, 5), (102, 110, -5), (103, 120, 5)]) == ([1], 0)
}

test "a house that only looked right becomes the one error" {
  expect suggested([(101, 110, 5), (102, 110, -5), (103, 120, 5), (105, 130, -5)]) == ([1], 1)
}

test "one stray house is no reason to reverse" { expect suggested([(101, 110, 5)]) is none }

test "two stray houses are reason enough" {
  expect suggested([(101, 110, 5), (102, 110, -5)]) == ([1], 0)
}

test "one house that's listed twice is still one house" {
  expect suggested([(101, 110, 5), (101, 110, 5)]) is none
}

test "the units of one misplaced building don't outvote its neighbors" {
  spacing = each(0, 1)
  neighbors: List<(HouseNumber, Coordinate, Coordinate)> = [(1, 10, 5), (2, 10, -5), (3, 20, 5)]
  expect suggested(neighbors + List.filled_by(6, unit => (51, 50 + unit * spacing, -5))) is none
}

test "a reversal that breaks as many houses as it mends isn't suggested" {
  expect suggested([(101, 110, 5), (103, 120, 5), (105, 150, -5), (107, 140, -5)]) is none
}

test "swapped ranges aren't a reversal, which would put the houses out of order" {
  expect suggested([(1, 10, -5), (3, 20, -5), (2, 10, 5), (4, 20, 5)]) is none
}

data Drawn { hundreds: Hundreds, number: Low, at: Dot }
type Hundreds = Int where 0 <= it <= 2
type Low = Int where 1 <= it <= 6

// A dot beyond the grid keeps each line from being a single point.
fn tangle(lines: [[Dot; 2]; 3]) -> Street {
  blocks = List.filled_by(3, at => helpers.block(at, [
    lines[at][0].point(),
    lines[at][1].point(),
    geometry.Point { x: 6, y: 4 * at - 4 },
  ]))
  Street { name: "Oak", blocks }
}

fn homes(drawn: [Drawn]) -> List<House> {
  drawn.map(it => House { number: it.hundreds * 100 + it.number, point: it.at.point() })
}

test "the suggestion is the best of every choice of blocks" (
  lines: [[Dot; 2]; 3],
  drawn: [Drawn; 20],
) {
  (street, houses) = (tangle(lines), homes(drawn))
  counts = List.filled_by(8, choice => {
    chosen = Set.of([0, 1, 2].filter(at => ((choice >> at) & 1) == 1))
    error_count(verdicts.check(street.with_reversed(chosen), houses))
  })

  fewest = counts.min() else panic("there are eight")
  reversal = review(street, houses).reversal
  expect (reversal is not none) == (counts[0] - fewest >= 2)
  if reversal is some(found) {
    expect error_count(found.findings) == fewest
    expect review(street.with_reversed(found.blocks), houses).reversal is none
  }
}

test "reversing a line swaps sides, and hides no house as ambiguous" (
  lines: [[Dot; 2]; 3],
  drawn: [Drawn; 20],
  block: Hundreds,
) {
  (street, houses) = (tangle(lines), homes(drawn))
  after = verdicts.check(street.with_reversed(Set.of([Int(block)])), houses)
  for at, finding in verdicts.check(street, houses) {
    expect (finding.verdict == :ambiguous) == (after[at].verdict == :ambiguous)
    :sure(was) = finding.placement else continue
    side = if was.block == block { was.side?.opposite() } else { was.side }
    expect after[at].placement is :sure(now) and now.block == was.block and now.side == side
  }
}
