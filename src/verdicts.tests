import ./helpers { HouseRows, straight }
import ./streets { Range }

fn verdicts(street: Street, rows: HouseRows, radius: Radius? = none) -> List<Verdict> {
  check(street, helpers.houses(rows), radius).map(finding => finding.verdict)
}

test "each way to be misplaced" {
  oak = straight()
  expect verdicts(oak, [(1, 10, 5), (2, 10, -5), (3, 20, -5)]) == [:correct, :correct, :wrong_side]
  expect verdicts(oak, [(101, 10, 5), (101, 10, -5), (101, 10, 0)]).all(it => it == :wrong_block)
  expect verdicts(oak, [(100, 10, 5), (1, 10, 0)]) == [:out_of_range, :no_side]
  expect verdicts(oak, [(99, 100, 5), (999, 100, -5)]) == [:ambiguous, :ambiguous]
}

test "order is checked along each side by itself" {
  rows: HouseRows = [(1, 50, 5), (3, 40, 5), (2, 10, -5), (4, 20, -5)]
  expect verdicts(straight(), rows) == [:out_of_order(3), :out_of_order(1), :correct, :correct]
}

test "a falling range wants falling numbers" {
  var oak = straight()
  oak.blocks[0].left = Range { from: 99, to: 1 }
  expect verdicts(oak, [(3, 10, 5), (1, 20, 5)]) == [:correct, :correct]
  expect verdicts(oak, [(1, 10, 5), (3, 20, 5)]) == [:out_of_order(3), :out_of_order(1)]
}

test "a house from elsewhere doesn't put its neighbors out of order" {
  expect verdicts(straight(), [(98, 10, 5), (199, 15, 5), (1, 20, 5)])
    == [:wrong_side, :wrong_block, :correct]
}

test "a far house is too far whatever its number or side, and may be ambiguous too" {
  number = each(1, 2, 101, 999)
  expect verdicts(straight(), [(number, 10, 6), (number, -6, 0), (number, 100, 6)], 5)
    == [:too_far, :too_far, :ambiguous_and_too_far]
}

test "a far house doesn't put its neighbors out of order" {
  rows: HouseRows = [(3, 10, 6), (1, 20, 5)]
  expect verdicts(straight(), rows, 5) == [:too_far, :correct]
  expect verdicts(straight(), rows, 6) == [:out_of_order(1), :out_of_order(3)]
}

test "order follows the line round a hairpin, and houses off one corner may be in any order" {
  oak = helpers.street([[(0, 0), (100, 0), (0, 10)]])
  found = verdicts(oak, [(2, 50, -5), (6, 105, -8), (4, 105, 8), (8, 80, 9), (10, 20, 15)])
  expect found.all(it => it == :correct)
}

type Place = Int where 0 <= it <= 7
type Units = Int where 0 <= it <= 4

test "more units beside a house change no verdict" (drawn: [(Place, Place, Units); 6]) {
  // Each house has a stretch of the block to itself, and its units stand in a row there.
  var houses = HouseRows(), units = copy houses
  for at, (number, place, more) in drawn {
    x = 60 * place + 10 * at + 1
    houses.push((2 * number + 1, x, 5))
    for unit in 1..=more { units.push((2 * number + 1, x + unit, 5)) }
  }

  oak = helpers.street([[(0, 0), (500, 0)]])
  expect verdicts(oak, houses + units)[..houses.size] == verdicts(oak, houses)
}
