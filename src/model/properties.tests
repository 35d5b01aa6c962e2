// What has to hold of the advice on any generated street, starting with that it's the slow model's.
import ../advice { blocks_to_reverse, review }
import ../geometry { Radius }
import ../helpers { Dot }
import ../repairs { Flip, Repair, repaired }
import ../streets { Street }
import ../verdicts { House }
import ./generators {
  CountryBlock, Hundreds, Lane, Link, RoadLength, Scattered, ShortSide, SmallRadius, Stretch,
  set_back, tangle,
}

import ./slow_advice { model_repairs, model_reversals, with_reversed }

fn expect_the_reversals(street: Street, houses: [House], radius: Radius? = none) {
  blocks = blocks_to_reverse(street, houses, radius)
  expect blocks == model_reversals(street, houses, radius)
  expect blocks_to_reverse(with_reversed(street, blocks), houses, radius).is_empty()
}

fn expect_the_repairs(street: Street, houses: [House], radius: Radius? = none) {
  expect review(street, houses, :repairs, radius).plan?.repairs
    == model_repairs(street, houses, radius)
}

test "the suggestion is the model's, on tangled streets" (
  lines: [[Dot; 2]; 3],
  drawn: [Scattered; 20],
  radius: SmallRadius,
) {
  (street, houses) = tangle(lines, drawn)
  expect_the_reversals(street, houses)
  expect_the_reversals(street, houses, Int(radius))
}

test "the suggestion is the model's, on blocks that meet at a few junctions" (lanes: [Lane; 6]) {
  (street, houses) = generators.of_lanes(lanes)
  expect_the_reversals(street, houses)
}

test "the repairs are the model's, on tangled streets" (
  lines: [[Dot; 2]; 3],
  drawn: [Scattered; 20],
  radius: SmallRadius,
) {
  (street, houses) = tangle(lines, drawn)
  expect_the_repairs(street, houses)
  expect_the_repairs(street, houses, Int(radius))
}

test "the repairs are the model's, whatever the ranges" (
  stretches: [Stretch; 3],
  is_far: [Bool; 24],
) {
  (street, houses) = generators.of_stretches(stretches)
  expect_the_repairs(street, houses)
  expect_the_repairs(street, set_back(houses, is_far), 1)
}

test "the repairs are the model's, where ranges are short and may be flipped" (
  drawn: [([ShortSide; 2], Flip?); 3],
  is_far: [Bool; 30],
) {
  (street, houses) = generators.of_short_sides(drawn)
  expect_the_repairs(street, houses)
  expect_the_repairs(street, set_back(houses, is_far), 1)
}

test "the repairs are the model's, where a reversal and a swap tie" (links: [Link; 4]) {
  (street, houses) = generators.of_links(links)
  expect_the_repairs(street, houses)
}

test "a road with one house on each side of each block is repaired to what it really is" (
  drawn: [CountryBlock; 5],
  length: RoadLength,
) {
  road = generators.country_road(drawn[..length])
  plan = review(road.faulty, road.houses, :repairs).plan
  expect (if plan is some(it) { repaired(road.faulty, it.repairs) } else { road.faulty })
    == road.sound
}

test "reversing a line swaps sides, and hides no house as ambiguous" (
  lines: [[Dot; 2]; 3],
  drawn: [Scattered; 20],
  block: Hundreds,
) {
  (street, houses) = tangle(lines, drawn)
  after = verdicts.check(with_reversed(street, [Int(block)]), houses)
  for at, finding in verdicts.check(street, houses) {
    expect (finding.verdict == :ambiguous) == (after[at].verdict == :ambiguous)
    :sure(was) = finding.placement.position else continue
    side = if was.block == block { was.side?.opposite() } else { was.side }
    placement = after[at].placement
    expect not placement.is_far
      and placement.position is :sure(now)
      and now.block == was.block
      and now.side == side
  }
}

test "a house is too far after the repairs just if it was before them" (
  lines: [[Dot; 2]; 3],
  drawn: [Scattered; 20],
  chosen: [Flip?; 3],
  radius: SmallRadius,
) {
  (street, houses) = tangle(lines, drawn)
  mended = repaired(street, chosen.map(flip => Repair { flip }))
  expect verdicts.check(mended, houses, Int(radius)).map(it => it.verdict == :too_far)
    == verdicts.check(street, houses, Int(radius)).map(it => it.verdict == :too_far)
}
