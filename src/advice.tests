import ./helpers { Dot, HouseRows, straight }
import ./model/slow_advice { model_repairs, model_reversals, with_reversed }
import ./streets { Block, Range }

// The second block is drawn from east to west.
fn half_backward() -> Street { helpers.street([[(0, 0), (100, 0)], [(200, 0), (100, 0)]]) }

// The indexes of the blocks that are repaired.
fn Plan.blocks(self) -> List<Int> {
  List.filled_by(@repairs.size, at => Int(at)).filter(at => not @repairs[at].is_empty())
}

fn suggested(rows: HouseRows) -> (List<Int>, Int)? {
  plan = try review(half_backward(), helpers.houses(rows)).plan
  (plan.blocks(), error_count(plan.findings))
}

test "only the backward block is reversed" {
  expect suggested([(1, 10, 5), (101, 110, 5), (102, 110, -5), (103, 120, 5)]) == ([1], 0)
}

test "a house that only looked right becomes the one error" {
  expect suggested([(101, 110, 5), (102, 110, -5), (103, 120, 5), (105, 130, -5)]) == ([1], 1)
}

test "one stray house is no reason to reverse" { expect suggested([(101, 110, 5)]) is none }

test "two stray houses are reason enough" {
  expect suggested([(101, 110, 5), (102, 110, -5)]) == ([1], 0)
}

test "one house that's listed twice is still one house" {
  expect suggested([(101, 110, 5), (101, 110, 5)]) is none
}

test "the units of one misplaced building don't outvote its neighbors" {
  spacing = each(0, 1)
  neighbors: HouseRows = [(1, 10, 5), (2, 10, -5), (3, 20, 5)]
  expect suggested(neighbors + List.filled_by(6, unit => (51, 50 + unit * spacing, -5))) is none
}

test "a building on a sound block isn't taken into another block's reversal" {
  expect suggested([(1, 10, 5), (51, 50, -5), (51, 51, -5), (101, 110, 5), (102, 110, -5)])
    == ([1], 2)
}

test "a reversal that mends more houses but adds errors isn't suggested" {
  backward: HouseRows = [(101, 110, 5), (102, 110, -5), (103, 120, 5)]
  expect suggested(backward + [(151, 150, -5)]) == ([1], 1)
  expect suggested(backward + List.filled_by(6, _ => (151, 150, -5))) is none
}

test "a reversal that breaks as many houses as it mends isn't suggested" {
  expect suggested([(101, 110, 5), (103, 120, 5), (105, 150, -5), (107, 140, -5)]) is none
}

test "swapped ranges aren't a reversal, which would put the houses out of order" {
  expect suggested([(1, 10, -5), (3, 20, -5), (2, 10, 5), (4, 20, 5)]) is none
}

test "blocks are joined by either end, and not by the middle of a line" {
  strays = helpers.houses([(1, 10, -5), (101, 105, 90)])
  expect named(helpers.street([[(0, 0), (100, 0)], [(100, 0), (100, 100)]]), strays) == [0, 1]
  expect named(helpers.street([[(0, 0), (100, 0), (200, 0)], [(100, 0), (100, 100)]]), strays)
    .is_empty()

  head_on = helpers.street([[(0, 0), (100, 0)], [(100, 100), (100, 0)]])
  expect named(head_on, helpers.houses([(1, 10, -5), (101, 95, 90)])) == [0, 1]
}

test "a block with no houses doesn't link its neighbors" {
  oak = helpers.street([[(0, 0), (100, 0)], [(100, 0), (200, 0)], [(200, 0), (300, 0)]])
  expect named(oak, helpers.houses([(1, 10, -5), (201, 210, -5)])).is_empty()
}

test "one number on two joined blocks is one house, whatever another run gains" {
  var oak = helpers.street([[(0, 0), (100, 0)], [(100, 0), (200, 0)], [(300, 0), (400, 0)]])
  oak.blocks[1].left = oak.blocks[0].left
  expect named(oak, helpers.houses([(1, 10, -5), (1, 110, -5), (201, 310, -5), (202, 310, 5)]))
    == [2]
}

test "a run's gain doesn't count if its houses stay wrong elsewhere on the street" {
  expect suggested([(101, 110, 5), (102, 110, -5), (101, 10, 5)]) is none
}

data Drawn { hundreds: Hundreds, number: Low, at: Dot }
type Hundreds = Int where 0 <= it <= 2
type Low = Int where 1 <= it <= 6

// A dot beyond the grid keeps each line from being a single point.
fn tangle(lines: [[Dot; 2]; 3]) -> Street {
  blocks = List.filled_by(3, at => helpers.block(at, [
    lines[at][0].point(),
    lines[at][1].point(),
    geometry.Point { x: 6, y: 4 * at - 4 },
  ]))
  Street { name: "Oak", blocks }
}

fn homes(drawn: [Drawn]) -> List<House> {
  drawn.map(it => House { number: it.hundreds * 100 + it.number, point: it.at.point() })
}

fn named(street: Street, houses: [House], radius: Radius? = none) -> List<Int> {
  if review(street, houses, :reversals, radius).plan is some(plan) { plan.blocks() } else { [] }
}

fn expect_the_model(street: Street, houses: [House], radius: Radius? = none) {
  blocks = named(street, houses, radius)
  expect blocks == model_reversals(street, houses, radius)
  expect named(with_reversed(street, blocks), houses, radius).is_empty()
}

test "the suggestion is the model's, on tangled streets" (
  lines: [[Dot; 2]; 3],
  drawn: [Drawn; 20],
  radius: Step,
) {
  expect_the_model(tangle(lines), homes(drawn))
  expect_the_model(tangle(lines), homes(drawn), Int(radius))
}

// A block that leaves one junction, passes through another and ends at a third.
data Lane { junctions: [Low; 3], hundreds: Hundreds, houses: [(Low, Bool)?; 3] }

test "the suggestion is the model's, on blocks that meet at a few junctions" (lanes: [Lane; 6]) {
  var blocks = List<Block>(), houses = List<House>()
  for at, lane in lanes {
    // Its houses stand along a stretch of its own.
    (x, [from, through, to]) = (100 * at, lane.junctions)
    line = helpers.points([(from, 0), (through, 0), (x, 900), (x + 50, 900), (to, 0)])
    blocks.push(helpers.block(lane.hundreds, line))
    for place, house in lane.houses {
      (number, is_left) = house else continue
      houses += helpers.houses([
        (lane.hundreds * 100 + number, x + 20 + place, if is_left { 901 } else { 899 }),
      ])
    }
  }

  expect_the_model(Street { name: "Oak", blocks }, houses)
}

test "reversing a line swaps sides, and hides no house as ambiguous" (
  lines: [[Dot; 2]; 3],
  drawn: [Drawn; 20],
  block: Hundreds,
) {
  (street, houses) = (tangle(lines), homes(drawn))
  after = verdicts.check(with_reversed(street, [Int(block)]), houses)
  for at, finding in verdicts.check(street, houses) {
    expect (finding.verdict == :ambiguous) == (after[at].verdict == :ambiguous)
    :sure(was) = finding.placement else continue
    side = if was.block == block { was.side?.opposite() } else { was.side }
    expect after[at].placement is :sure(now) and now.block == was.block and now.side == side
  }
}

fn flips(street: Street, rows: HouseRows) -> List<Flip?> {
  plan = review(street, helpers.houses(rows), :repairs).plan else return []
  plan.repairs.map(repair => repair.flip)
}

test "each flip is found by the order and the sides of the houses" {
  expect flips(straight(), [(1, 20, -5), (3, 10, -5)]) == [:reverse_line, none]
  expect flips(straight(), [(1, 10, -5), (3, 20, -5)]) == [:swap_sides, none]
  expect flips(straight(), [(1, 20, 5), (3, 10, 5)]) == [:swap_from_and_to(none), none]
}

test "a reversal wins a tie with a swap, unless the block's numbers follow on" {
  strays: HouseRows = [(1, 10, -5), (2, 10, 5)]
  apart = helpers.street([[(0, 0), (100, 0)], [(101, 0), (200, 0)]])
  expect flips(apart, strays) == [:reverse_line, none]
  expect flips(straight(), strays) == [:swap_sides, none]
}

test "the fewest houses with an error count for more than the fewest errors" {
  // Reversing would leave 2 and 4 out of order, and swapping sides leaves the units of 9.
  units: HouseRows = List.filled(3, (9, 5, -5))
  expect flips(straight(), units + [(2, 10, 5), (4, 20, 5), (1, 50, -5), (3, 50, -5)])
    == [:swap_sides, none]
}

test "if one range rises and the other falls, just one has from and to swapped" {
  var oak = straight()
  oak.blocks[0].left = Range { from: 99, to: 1 }
  expect flips(oak, [(1, 10, 5), (3, 20, 5)]) == [:swap_from_and_to(:left), none]
  expect flips(oak, [(2, 20, -5), (4, 10, -5)]) == [:swap_from_and_to(:right), none]
  expect flips(oak, [(1, 10, 5), (3, 20, 5), (2, 20, -5), (4, 10, -5)])
    == [:swap_from_and_to(:left), none]
}

test "a range of one number rises, and a missing one doesn't" {
  var oak = straight()
  oak.blocks[0].left = Range { from: 99, to: 1 }
  oak.blocks[0].right = Range { from: 2, to: 2 }
  expect flips(oak, [(1, 10, 5), (3, 20, 5)]) == [:swap_from_and_to(:left), none]
  oak.blocks[0].right = none
  expect flips(oak, [(1, 10, 5), (3, 20, 5)]) == [:swap_from_and_to(none), none]
}

test "joined blocks form a run only if they take the same kind of flip" {
  swapped: HouseRows = [(101, 110, -5), (103, 120, -5)]
  expect flips(straight(), swapped + [(1, 10, -5)]) == [:swap_sides, :swap_sides]

  // Now the first block's numbers don't follow on, so it takes the reversal, and gains only one.
  backward = helpers.street([[(100, 0), (0, 0)], [(100, 0), (200, 0)]])
  expect flips(backward, swapped + [(1, 10, 5)]) == [none, :swap_sides]

  // Each block gains one house, since its last is then out of order.
  var oak = straight()
  oak.blocks[1].right = Range { from: 198, to: 102 }
  first: HouseRows = [(1, 20, 5), (3, 10, 5), (5, 30, 5)]
  expect flips(oak, first).is_empty()
  expect flips(oak, first + [(101, 120, 5), (103, 110, 5), (105, 130, 5)])
    == [:swap_from_and_to(none), :swap_from_and_to(:left)]
}

fn expect_the_repairs(street: Street, houses: [House], radius: Radius? = none) {
  expect review(street, houses, :repairs, radius).plan?.repairs
    == model_repairs(street, houses, radius)
}

// Some of the houses moved twice as far from the x axis, so that a radius of 1 leaves them out.
fn set_back(houses: [House], is_moved: [Bool]) -> List<House> {
  List.filled_by(houses.size, at => {
    (number, point) = (houses[at].number, houses[at].point)
    House { number, point: geometry.Point { ..point, y: point.y * (1 + Int(is_moved[at])) } }
  })
}

type Number = Int where 0 <= it <= 24
type Offset = Int where -1 <= it <= 1

// A straight block, which may be drawn backward or stop short of the next. Each house has a number,
// a place along it and a side.
data Stretch {
  left: (Number, Number)?,
  right: (Number, Number)?,
  is_backward: Bool,
  is_short: Bool,
  houses: [(Number, Low, Offset); 8],
}

test "the repairs are the model's, whatever the ranges" (
  stretches: [Stretch; 3],
  is_far: [Bool; 24],
) {
  var blocks = List<Block>(), houses = List<House>()
  for at, stretch in stretches {
    var line = helpers.points([(10 * at, 0), (10 * at + if stretch.is_short { 9 } else { 10 }, 0)])
    if stretch.is_backward { line.reverse() }
    blocks.push(Block {
      ..helpers.block(at, line),
      left: stretch.left.map(((from, to)) => Range { from, to }),
      right: stretch.right.map(((from, to)) => Range { from, to }),
    })

    for (number, place, y) in stretch.houses {
      houses += helpers.houses([(number, 10 * at + place, y)])
    }
  }

  street = Street { name: "Oak", blocks }
  expect_the_repairs(street, houses)
  expect_the_repairs(street, set_back(houses, is_far), 1)
}

test "the repairs are the model's, on tangled streets" (
  lines: [[Dot; 2]; 3],
  drawn: [Drawn; 20],
  radius: Step,
) {
  expect_the_repairs(tangle(lines), homes(drawn))
  expect_the_repairs(tangle(lines), homes(drawn), Int(radius))
}

type Step = Int where 0 <= it <= 3

// A side's houses rise along it. Its range runs from one of them to another.
data ShortSide { first: Number, steps: [Step; 4], ends: (Step, Step), stray: (Number, Low)? }

test "the repairs are the model's, where ranges are short and may be flipped" (
  drawn: [([ShortSide; 2], Flip?); 3],
  is_far: [Bool; 30],
) {
  var blocks = List<Block>(), houses = List<House>()
  for at, (both, flip) in drawn {
    var ranges = List<Range>()
    for parity, side in both {
      numbers =
        List.filled_by(4, n => 2 * (10 * at + side.first + side.steps[..n + 1].sum()) + parity)
      ranges.push(Range {
        from: numbers[min(side.ends.0, side.ends.1)],
        to: numbers[max(side.ends.0, side.ends.1)],
      })

      y = 1 - 2 * parity
      for n, number in numbers { houses += helpers.houses([(number, 10 * at + 2 * n + 1, y)]) }
      if side.stray is some((number, place)) {
        houses += helpers.houses([(3 * number, 10 * at + place, y)])
      }
    }

    sound = helpers.block(at, helpers.points([(10 * at, 0), (10 * at + 10, 0)]))
    blocks.push(repairs.flipped(Block { ..sound, left: ranges[0], right: ranges[1] }, flip))
  }

  street = Street { name: "Oak", blocks }
  expect_the_repairs(street, houses)
  expect_the_repairs(street, set_back(houses, is_far), 1)
}

// A block between two junctions. It has a house on the wrong side for each range that it has.
data Link { junctions: (Step, Step), left: (Low, Low)?, right: (Low, Low)? }

test "the repairs are the model's, where a reversal and a swap tie" (links: [Link; 4]) {
  var blocks = List<Block>(), houses = List<House>()
  for at, link in links {
    (x, (start, end)) = (100 * at, link.junctions)
    line = helpers.points([(start, 0), (x, 900), (x + 50, 900), (end, 0)])
    left = link.left.map(((from, to)) => Range { from: 2 * from + 1, to: 2 * to + 1 })
    right = link.right.map(((from, to)) => Range { from: 2 * from, to: 2 * to })
    blocks.push(Block { ..helpers.block(at, line), left, right })
    if left is some(range) { houses += helpers.houses([(range.from, x + 20, 899)]) }
    if right is some(range) { houses += helpers.houses([(range.to, x + 20, 901)]) }
  }

  expect_the_repairs(Street { name: "Oak", blocks }, houses)
}

type Mistake = no_mistake | line_backward | sides_swapped
type Length = Int where 2 <= it <= 5

// A block of a road whose numbers rise to the east. Its record may rightly start at either end.
data CountryBlock { starts_in_the_east: Bool, mistake: Mistake, odd_at: Low, even_at: Low }

test "a road with one house on each side of each block is repaired to what it really is" (
  drawn: [CountryBlock; 5],
  length: Length,
) {
  var sound = List<Block>(), faulty = List<Block>(), houses = List<House>()
  for at, it in drawn[..length] {
    var block = helpers.block(at, helpers.points([(10 * at, 0), (10 * at + 10, 0)]))
    if it.starts_in_the_east {
      (left, right) = (block.right?.reversed(), block.left?.reversed())
      block = Block { ..block.reversed(), left, right }
    }

    sound.push(block)
    faulty.push(match it.mistake {
      :no_mistake => block
      :line_backward => block.reversed()
      :sides_swapped => Block { ..block, left: block.right, right: block.left }
    })

    houses += helpers.houses([
      (100 * at + 10 * it.odd_at + 1, 10 * at + it.odd_at, 1),
      (100 * at + 10 * it.even_at, 10 * at + it.even_at, -1),
    ])
  }

  street = Street { name: "Oak", blocks: faulty }
  plan = review(street, houses, :repairs).plan
  expect (if plan is some(it) { repaired(street, it.repairs) } else { street }).blocks == sound
}

test "an extension doesn't count if its houses stay wrong elsewhere on the street" {
  beyond: HouseRows = [(201, 110, 5), (203, 120, 5)]
  expect review(straight(), helpers.houses(beyond), :repairs).plan?.repairs
    == [Repair {}, Repair { left: Range { from: 101, to: 203 } }]
  expect review(straight(), helpers.houses(beyond + [(201, 10, -5)]), :repairs).plan is none
}

test "far houses are no reason to reverse a line, and don't stand in the way of it" {
  expect named(half_backward(), helpers.houses([(101, 110, 5), (102, 110, -6)]), 5).is_empty()

  // Without a radius, the last two would look right as the line is drawn.
  houses = helpers.houses([(101, 110, 5), (102, 110, -5), (105, 150, -900), (107, 140, -900)])
  expect named(half_backward(), houses).is_empty() and named(half_backward(), houses, 5) == [1]
}

test "a far unit keeps its number among the errors of its block" {
  oak = helpers.street([[(0, 0), (100, 0)], [(200, 0), (300, 0)]])
  strays = helpers.houses([(1, 10, -5), (2, 10, 5), (101, 210, -5), (102, 210, 5)])
  expect named(oak, strays, 5) == [0, 1]
  expect named(oak, strays + helpers.houses([(1, 10, -6)]), 5) == [1]
}

test "a house is too far after the repairs just if it was before them" (
  lines: [[Dot; 2]; 3],
  drawn: [Drawn; 20],
  chosen: [Flip?; 3],
  radius: Step,
) {
  (street, houses) = (tangle(lines), homes(drawn))
  mended = repaired(street, chosen.map(flip => Repair { flip }))
  expect verdicts.check(mended, houses, Int(radius)).map(it => it.verdict == :too_far)
    == verdicts.check(street, houses, Int(radius)).map(it => it.verdict == :too_far)
}
