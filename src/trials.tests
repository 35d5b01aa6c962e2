// Which flip a block takes.
import ./advice { flips_made }
import ./helpers { HouseRows, straight }
import ./streets { Range }

test "each flip is found by the order and the sides of the houses" {
  expect flips_made(straight(), [(1, 20, -5), (3, 10, -5)]) == [:reverse_line, none]
  expect flips_made(straight(), [(1, 10, -5), (3, 20, -5)]) == [:swap_sides, none]
  expect flips_made(straight(), [(1, 20, 5), (3, 10, 5)]) == [:swap_from_and_to(none), none]
}

test "a reversal wins a tie with a swap, unless the block's numbers follow on" {
  strays: HouseRows = [(1, 10, -5), (2, 10, 5)]
  apart = helpers.street([[(0, 0), (100, 0)], [(101, 0), (200, 0)]])
  expect flips_made(apart, strays) == [:reverse_line, none]
  expect flips_made(straight(), strays) == [:swap_sides, none]
}

test "the fewest houses with an error count for more than the fewest errors" {
  // Reversing would leave 2 and 4 out of order, and swapping sides leaves the units of 9.
  units: HouseRows = List.filled(3, (9, 5, -5))
  expect flips_made(straight(), units + [(2, 10, 5), (4, 20, 5), (1, 50, -5), (3, 50, -5)])
    == [:swap_sides, none]
}

test "if one range rises and the other falls, just one has from and to swapped" {
  var oak = straight()
  oak.blocks[0].left = Range { from: 99, to: 1 }
  expect flips_made(oak, [(1, 10, 5), (3, 20, 5)]) == [:swap_from_and_to(:left), none]
  expect flips_made(oak, [(2, 20, -5), (4, 10, -5)]) == [:swap_from_and_to(:right), none]
  expect flips_made(oak, [(1, 10, 5), (3, 20, 5), (2, 20, -5), (4, 10, -5)])
    == [:swap_from_and_to(:left), none]
}

test "a range of one number rises, and a missing one doesn't" {
  var oak = straight()
  oak.blocks[0].left = Range { from: 99, to: 1 }
  oak.blocks[0].right = Range { from: 2, to: 2 }
  expect flips_made(oak, [(1, 10, 5), (3, 20, 5)]) == [:swap_from_and_to(:left), none]
  oak.blocks[0].right = none
  expect flips_made(oak, [(1, 10, 5), (3, 20, 5)]) == [:swap_from_and_to(none), none]
}
