// Examples of the advice on one street. The tests on generated streets are in model/.
import ./helpers { HouseRows, straight }
import ./streets { Range }

// The second block is drawn from east to west.
fn half_backward() -> Street { helpers.street([[(0, 0), (100, 0)], [(200, 0), (100, 0)]]) }

// The indexes of the blocks that are repaired.
fn Plan.blocks(self) -> List<Int> {
  List.filled_by(@repairs.size, at => Int(at)).filter(at => not @repairs[at].is_empty())
}

pub fn blocks_to_reverse(street: Street, houses: [House], radius: Radius? = none) -> List<Int> {
  if review(street, houses, :reversals, radius).plan is some(plan) { plan.blocks() } else { [] }
}

fn suggested(rows: HouseRows) -> (List<Int>, Int)? {
  plan = try review(half_backward(), helpers.houses(rows)).plan
  (plan.blocks(), plan.findings.count(finding => finding.verdict.is_error()))
}

pub fn flips_made(street: Street, rows: HouseRows) -> List<Flip?> {
  plan = review(street, helpers.houses(rows), :repairs).plan else return []
  plan.repairs.map(repair => repair.flip)
}

test "only the backward block is reversed" {
  expect suggested([(1, 10, 5), (101, 110, 5), (102, 110, -5), (103, 120, 5)]) == ([1], 0)
}

test "a house that only looked right becomes the one error" {
  expect suggested([(101, 110, 5), (102, 110, -5), (103, 120, 5), (105, 130, -5)]) == ([1], 1)
}

test "one stray house is no reason to reverse" { expect suggested([(101, 110, 5)]) is none }

test "two stray houses are reason enough" {
  expect suggested([(101, 110, 5), (102, 110, -5)]) == ([1], 0)
}

test "one house that's listed twice is still one house" {
  expect suggested([(101, 110, 5), (101, 110, 5)]) is none
}

test "the units of one misplaced building don't outvote its neighbors" {
  spacing = each(0, 1)
  neighbors: HouseRows = [(1, 10, 5), (2, 10, -5), (3, 20, 5)]
  expect suggested(neighbors + List.filled_by(6, unit => (51, 50 + unit * spacing, -5))) is none
}

test "a building on a sound block isn't taken into another block's reversal" {
  expect suggested([(1, 10, 5), (51, 50, -5), (51, 51, -5), (101, 110, 5), (102, 110, -5)])
    == ([1], 2)
}

test "a reversal that mends more houses but adds errors isn't suggested" {
  backward: HouseRows = [(101, 110, 5), (102, 110, -5), (103, 120, 5)]
  expect suggested(backward + [(151, 150, -5)]) == ([1], 1)
  expect suggested(backward + List.filled_by(6, _ => (151, 150, -5))) is none
}

test "a reversal that breaks as many houses as it mends isn't suggested" {
  expect suggested([(101, 110, 5), (103, 120, 5), (105, 150, -5), (107, 140, -5)]) is none
}

test "swapped ranges aren't a reversal, which would put the houses out of order" {
  expect suggested([(1, 10, -5), (3, 20, -5), (2, 10, 5), (4, 20, 5)]) is none
}

test "a run's gain doesn't count if its houses stay wrong elsewhere on the street" {
  expect suggested([(101, 110, 5), (102, 110, -5), (101, 10, 5)]) is none
}

test "an extension doesn't count if its houses stay wrong elsewhere on the street" {
  beyond: HouseRows = [(201, 110, 5), (203, 120, 5)]
  expect review(straight(), helpers.houses(beyond), :repairs).plan?.repairs
    == [Repair {}, Repair { left: Range { from: 101, to: 203 } }]
  expect review(straight(), helpers.houses(beyond + [(201, 10, -5)]), :repairs).plan is none
}

test "far houses are no reason to reverse a line, and don't stand in the way of it" {
  expect blocks_to_reverse(half_backward(), helpers.houses([(101, 110, 5), (102, 110, -6)]), 5)
    .is_empty()

  // Without a radius, the last two would look right as the line is drawn.
  houses = helpers.houses([(101, 110, 5), (102, 110, -5), (105, 150, -900), (107, 140, -900)])
  expect blocks_to_reverse(half_backward(), houses).is_empty()
    and blocks_to_reverse(half_backward(), houses, 5) == [1]
}

test "a far unit keeps its number among the errors of its block" {
  oak = helpers.street([[(0, 0), (100, 0)], [(200, 0), (300, 0)]])
  strays = helpers.houses([(1, 10, -5), (2, 10, 5), (101, 210, -5), (102, 210, 5)])
  expect blocks_to_reverse(oak, strays, 5) == [0, 1]
  expect blocks_to_reverse(oak, strays + helpers.houses([(1, 10, -6)]), 5) == [1]
}
