import ./geometry { Coordinate }
import ./helpers { Dot }
import ./streets { HouseNumber }

// The second block is drawn from east to west.
fn half_backward() -> Street { helpers.street([[(0, 0), (100, 0)], [(200, 0), (100, 0)]]) }

fn suggested(rows: [(HouseNumber, Coordinate, Coordinate)]) -> (List<Int>, Int)? {
  reversal = try review(half_backward(), helpers.houses(rows)).reversal
  (reversal.blocks.keys(), error_count(reversal.findings))
}

test "only the backward block is reversed" {
  expect suggested([(1, 10, 5), (101, 110, 5), (102, 110, -5), (103, 120, 5)]) == ([1], 0)
}

test "a house that only looked right becomes the one error" {
  expect suggested([(101, 110, 5), (102, 110, -5), (103, 120, 5), (105, 130, -5)]) == ([1], 1)
}

test "one stray house is no reason to reverse" { expect suggested([(101, 110, 5)]) is none }

test "two stray houses are reason enough" {
  expect suggested([(101, 110, 5), (102, 110, -5)]) == ([1], 0)
}

test "one house that's listed twice is still one house" {
  expect suggested([(101, 110, 5), (101, 110, 5)]) is none
}

test "the units of one misplaced building don't outvote its neighbors" {
  spacing = each(0, 1)
  neighbors: List<(HouseNumber, Coordinate, Coordinate)> = [(1, 10, 5), (2, 10, -5), (3, 20, 5)]
  expect suggested(neighbors + List.filled_by(6, unit => (51, 50 + unit * spacing, -5))) is none
}

test "a building on a sound block isn't taken into another block's reversal" {
  expect suggested([(1, 10, 5), (51, 50, -5), (51, 51, -5), (101, 110, 5), (102, 110, -5)])
    == ([1], 2)
}

test "a reversal that mends more houses but adds errors isn't suggested" {
  backward: List<(HouseNumber, Coordinate, Coordinate)> = [
    (101, 110, 5),
    (102, 110, -5),
    (103, 120, 5),
  ]
  expect suggested(backward + [(151, 150, -5)]) == ([1], 1)
  expect suggested(backward + List.filled_by(6, _ => (151, 150, -5))) is none
}

test "a reversal that breaks as many houses as it mends isn't suggested" {
  expect suggested([(101, 110, 5), (103, 120, 5), (105, 150, -5), (107, 140, -5)]) is none
}

test "swapped ranges aren't a reversal, which would put the houses out of order" {
  expect suggested([(1, 10, -5), (3, 20, -5), (2, 10, 5), (4, 20, 5)]) is none
}

data Drawn { hundreds: Hundreds, number: Low, at: Dot }
type Hundreds = Int where 0 <= it <= 2
type Low = Int where 1 <= it <= 6

// A dot beyond the grid keeps each line from being a single point.
fn tangle(lines: [[Dot; 2]; 3]) -> Street {
  blocks = List.filled_by(3, at => helpers.block(at, [
    lines[at][0].point(),
    lines[at][1].point(),
    geometry.Point { x: 6, y: 4 * at - 4 },
  ]))
  Street { name: "Oak", blocks }
}

fn homes(drawn: [Drawn]) -> List<House> {
  drawn.map(it => House { number: it.hundreds * 100 + it.number, point: it.at.point() })
}

// How many addresses have an error, and at how many houses, among those that stand on some blocks.
fn tally(houses: [House], findings: [Finding], blocks: [Int]) -> (Int, Int) {
  var numbers = List<HouseNumber>()
  for at, finding in findings {
    :sure(spot) = finding.placement else continue
    if blocks.has(spot.block) and finding.verdict.is_error() { numbers.push(houses[at].number) }
  }

  (numbers.size, Set.of(numbers).size)
}

fn falls_by(gain: Int, before: (Int, Int), after: (Int, Int)) -> Bool {
  after.0 + gain <= before.0 and after.1 + gain <= before.1
}

test "the suggestion is the best of every choice of blocks that each help" (
  lines: [[Dot; 2]; 3],
  drawn: [Drawn; 20],
) {
  (street, houses) = (tangle(lines), homes(drawn))
  as_drawn = verdicts.check(street, houses)
  before = tally(houses, as_drawn, [0, 1, 2])
  var fewest = before
  for choice in 1..8 {
    chosen = [0, 1, 2].filter(at => ((choice >> at) & 1) == 1)
    findings = verdicts.check(street.with_reversed(Set.of(chosen)), houses)
    if chosen.all(at => falls_by(1, tally(houses, as_drawn, [at]), tally(houses, findings, [at]))) {
      after = tally(houses, findings, [0, 1, 2])
      if after.0 < fewest.0 { fewest = after }
    }
  }

  reversal = review(street, houses).reversal
  expect (reversal is not none) == falls_by(2, before, fewest)
  if reversal is some(found) {
    expect tally(houses, found.findings, [0, 1, 2]) == fewest
    expect review(street.with_reversed(found.blocks), houses).reversal is none
  }
}

test "reversing a line swaps sides, and hides no house as ambiguous" (
  lines: [[Dot; 2]; 3],
  drawn: [Drawn; 20],
  block: Hundreds,
) {
  (street, houses) = (tangle(lines), homes(drawn))
  after = verdicts.check(street.with_reversed(Set.of([Int(block)])), houses)
  for at, finding in verdicts.check(street, houses) {
    expect (finding.verdict == :ambiguous) == (after[at].verdict == :ambiguous)
    :sure(was) = finding.placement else continue
    side = if was.block == block { was.side?.opposite() } else { was.side }
    expect after[at].placement is :sure(now) and now.block == was.block and now.side == side
  }
}
