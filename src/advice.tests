import ./geometry { Coordinate }
import ./helpers { Dot }
import ./streets { Block, HouseNumber, Line }

// The second block is drawn from east to west.
fn half_backward() -> Street { helpers.street([[(0, 0), (100, 0)], [(200, 0), (100, 0)]]) }

// The indexes of the blocks that are repaired.
fn Plan.blocks(self) -> List<Int> {
  List.filled_by(@repairs.size, at => Int(at)).filter(at => not @repairs[at].is_empty())
}

fn with_reversed(street: Street, blocks: [Int]) -> Street {
  var redrawn = copy street
  for at in blocks { redrawn.blocks[at] = street.blocks[at].reversed() }
  redrawn
}

fn suggested(rows: [(HouseNumber, Coordinate, Coordinate)]) -> (List<Int>, Int)? {
  plan = try review(half_backward(), helpers.houses(rows)).plan
  (plan.blocks(), error_count(plan.findings))
}

test "only the backward block is reversed" {
  expect suggested([(1, 10, 5), (101, 110, 5), (102, 110, -5), (103, 120, 5)]) == ([1], 0)
}

test "a house that only looked right becomes the one error" {
  expect suggested([(101, 110, 5), (102, 110, -5), (103, 120, 5), (105, 130, -5)]) == ([1], 1)
}

test "one stray house is no reason to reverse" { expect suggested([(101, 110, 5)]) is none }

test "two stray houses are reason enough" {
  expect suggested([(101, 110, 5), (102, 110, -5)]) == ([1], 0)
}

test "one house that's listed twice is still one house" {
  expect suggested([(101, 110, 5), (101, 110, 5)]) is none
}

test "the units of one misplaced building don't outvote its neighbors" {
  spacing = each(0, 1)
  neighbors: List<(HouseNumber, Coordinate, Coordinate)> = [(1, 10, 5), (2, 10, -5), (3, 20, 5)]
  expect suggested(neighbors + List.filled_by(6, unit => (51, 50 + unit * spacing, -5))) is none
}

test "a building on a sound block isn't taken into another block's reversal" {
  expect suggested([(1, 10, 5), (51, 50, -5), (51, 51, -5), (101, 110, 5), (102, 110, -5)])
    == ([1], 2)
}

test "a reversal that mends more houses but adds errors isn't suggested" {
  backward: List<(HouseNumber, Coordinate, Coordinate)> = [
    (101, 110, 5),
    (102, 110, -5),
    (103, 120, 5),
  ]
  expect suggested(backward + [(151, 150, -5)]) == ([1], 1)
  expect suggested(backward + List.filled_by(6, _ => (151, 150, -5))) is none
}

test "a reversal that breaks as many houses as it mends isn't suggested" {
  expect suggested([(101, 110, 5), (103, 120, 5), (105, 150, -5), (107, 140, -5)]) is none
}

test "swapped ranges aren't a reversal, which would put the houses out of order" {
  expect suggested([(1, 10, -5), (3, 20, -5), (2, 10, 5), (4, 20, 5)]) is none
}

test "blocks are joined by either end, and not by the middle of a line" {
  strays = helpers.houses([(1, 10, -5), (101, 105, 90)])
  expect named(helpers.street([[(0, 0), (100, 0)], [(100, 0), (100, 100)]]), strays) == [0, 1]
  expect named(helpers.street([[(0, 0), (100, 0), (200, 0)], [(100, 0), (100, 100)]]), strays)
    .is_empty()

  head_on = helpers.street([[(0, 0), (100, 0)], [(100, 100), (100, 0)]])
  expect named(head_on, helpers.houses([(1, 10, -5), (101, 95, 90)])) == [0, 1]
}

test "a block with no houses doesn't link its neighbors" {
  oak = helpers.street([[(0, 0), (100, 0)], [(100, 0), (200, 0)], [(200, 0), (300, 0)]])
  expect named(oak, helpers.houses([(1, 10, -5), (201, 210, -5)])).is_empty()
}

test "one number on two joined blocks is one house, whatever another run gains" {
  var oak = helpers.street([[(0, 0), (100, 0)], [(100, 0), (200, 0)], [(300, 0), (400, 0)]])
  oak.blocks[1].left = oak.blocks[0].left
  expect named(oak, helpers.houses([(1, 10, -5), (1, 110, -5), (201, 310, -5), (202, 310, 5)]))
    == [2]
}

test "a run's gain doesn't count if its houses stay wrong elsewhere on the street" {
  expect suggested([(101, 110, 5), (102, 110, -5), (101, 10, 5)]) is none
}

data Drawn { hundreds: Hundreds, number: Low, at: Dot }
type Hundreds = Int where 0 <= it <= 2
type Low = Int where 1 <= it <= 6

// A dot beyond the grid keeps each line from being a single point.
fn tangle(lines: [[Dot; 2]; 3]) -> Street {
  blocks = List.filled_by(3, at => helpers.block(at, [
    lines[at][0].point(),
    lines[at][1].point(),
    geometry.Point { x: 6, y: 4 * at - 4 },
  ]))
  Street { name: "Oak", blocks }
}

fn homes(drawn: [Drawn]) -> List<House> {
  drawn.map(it => House { number: it.hundreds * 100 + it.number, point: it.at.point() })
}

// How many addresses have an error, and at how many houses, among those that stand on some blocks.
fn tally(houses: [House], findings: [Finding], blocks: [Int]) -> (Int, Int) {
  var numbers = List<HouseNumber>()
  for at, finding in findings {
    :sure(spot) = finding.placement else continue
    if blocks.has(spot.block) and finding.verdict.is_error() { numbers.push(houses[at].number) }
  }

  (numbers.size, Set.of(numbers).size)
}

fn falls_by(gain: Int, before: (Int, Int), after: (Int, Int)) -> Bool {
  after.0 + gain <= before.0 and after.1 + gain <= before.1
}

fn share_an_end(a: Line, b: Line) -> Bool {
  [a[0].from, a[a.size - 1].to].any(end => end == b[0].from or end == b[b.size - 1].to)
}

// The blocks to reverse, the slow way: each block and each run is reversed and checked by itself.
fn model(street: Street, houses: [House]) -> List<Int> {
  as_drawn = verdicts.check(street, houses)
  all = List.filled_by(street.blocks.size, at => Int(at))
  helped = all.filter(at => {
    findings = verdicts.check(with_reversed(street, [at]), houses)
    falls_by(1, tally(houses, as_drawn, [at]), tally(houses, findings, [at]))
  })

  chosen = helped.filter(at => {
    var run: List<Int> = [at]
    for _ in helped {
      run = helped.filter(
        a => run.any(b => share_an_end(street.blocks[a].line, street.blocks[b].line))
      )
    }

    findings = verdicts.check(with_reversed(street, run), houses)
    falls_by(2, tally(houses, as_drawn, run), tally(houses, findings, run))
  })

  findings = verdicts.check(with_reversed(street, chosen), houses)
  if falls_by(2, tally(houses, as_drawn, all), tally(houses, findings, all)) { chosen } else { [] }
}

fn named(street: Street, houses: [House]) -> List<Int> {
  if review(street, houses).plan is some(plan) { plan.blocks() } else { [] }
}

fn expect_the_model(street: Street, houses: [House]) {
  blocks = named(street, houses)
  expect blocks == model(street, houses)
  expect named(with_reversed(street, blocks), houses).is_empty()
}

test "the suggestion is the model's, on tangled streets" (
  lines: [[Dot; 2]; 3],
  drawn: [Drawn; 20],
) {
  expect_the_model(tangle(lines), homes(drawn))
}

// A block that leaves one junction, passes through another and ends at a third.
data Lane { junctions: [Low; 3], hundreds: Hundreds, houses: [(Low, Bool)?; 3] }

test "the suggestion is the model's, on blocks that meet at a few junctions" (lanes: [Lane; 6]) {
  var blocks = List<Block>(), houses = List<House>()
  for at, lane in lanes {
    // Its houses stand along a stretch of its own.
    (x, [from, through, to]) = (100 * at, lane.junctions)
    line = helpers.points([(from, 0), (through, 0), (x, 900), (x + 50, 900), (to, 0)])
    blocks.push(helpers.block(lane.hundreds, line))
    for place, house in lane.houses {
      (number, is_left) = house else continue
      houses += helpers.houses([
        (lane.hundreds * 100 + number, x + 20 + place, if is_left { 901 } else { 899 }),
      ])
    }
  }

  expect_the_model(Street { name: "Oak", blocks }, houses)
}

test "reversing a line swaps sides, and hides no house as ambiguous" (
  lines: [[Dot; 2]; 3],
  drawn: [Drawn; 20],
  block: Hundreds,
) {
  (street, houses) = (tangle(lines), homes(drawn))
  after = verdicts.check(with_reversed(street, [Int(block)]), houses)
  for at, finding in verdicts.check(street, houses) {
    expect (finding.verdict == :ambiguous) == (after[at].verdict == :ambiguous)
    :sure(was) = finding.placement else continue
    side = if was.block == block { was.side?.opposite() } else { was.side }
    expect after[at].placement is :sure(now) and now.block == was.block and now.side == side
  }
}
