// Which blocks form a run, and when that gains two.
import ./advice { blocks_to_reverse, flips_made }
import ./helpers { HouseRows, straight }
import ./streets { Range }

test "blocks are joined by either end, and not by the middle of a line" {
  strays = helpers.houses([(1, 10, -5), (101, 105, 90)])
  expect blocks_to_reverse(helpers.street([[(0, 0), (100, 0)], [(100, 0), (100, 100)]]), strays)
    == [0, 1]
  expect blocks_to_reverse(
    helpers.street([[(0, 0), (100, 0), (200, 0)], [(100, 0), (100, 100)]]),
    strays,
  ).is_empty()

  head_on = helpers.street([[(0, 0), (100, 0)], [(100, 100), (100, 0)]])
  expect blocks_to_reverse(head_on, helpers.houses([(1, 10, -5), (101, 95, 90)])) == [0, 1]
}

test "a block with no houses doesn't link its neighbors" {
  oak = helpers.street([[(0, 0), (100, 0)], [(100, 0), (200, 0)], [(200, 0), (300, 0)]])
  expect blocks_to_reverse(oak, helpers.houses([(1, 10, -5), (201, 210, -5)])).is_empty()
}

test "one number on two joined blocks is one house, whatever another run gains" {
  var oak = helpers.street([[(0, 0), (100, 0)], [(100, 0), (200, 0)], [(300, 0), (400, 0)]])
  oak.blocks[1].left = oak.blocks[0].left
  expect blocks_to_reverse(oak, helpers.houses([
    (1, 10, -5),
    (1, 110, -5),
    (201, 310, -5),
    (202, 310, 5),
  ])) == [2]
}

test "joined blocks form a run only if they take the same kind of flip" {
  swapped: HouseRows = [(101, 110, -5), (103, 120, -5)]
  expect flips_made(straight(), swapped + [(1, 10, -5)]) == [:swap_sides, :swap_sides]

  // Now the first block's numbers don't follow on, so it takes the reversal, and gains only one.
  backward = helpers.street([[(100, 0), (0, 0)], [(100, 0), (200, 0)]])
  expect flips_made(backward, swapped + [(1, 10, 5)]) == [none, :swap_sides]

  // Each block gains one house, since its last is then out of order.
  var oak = straight()
  oak.blocks[1].right = Range { from: 198, to: 102 }
  first: HouseRows = [(1, 20, 5), (3, 10, 5), (5, 30, 5)]
  expect flips_made(oak, first).is_empty()
  expect flips_made(oak, first + [(101, 120, 5), (103, 110, 5), (105, 130, 5)])
    == [:swap_from_and_to(none), :swap_from_and_to(:left)]
}
