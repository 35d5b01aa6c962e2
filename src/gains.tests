import ./helpers

test "a gain is counted in errors and in houses, and is the lesser" {
  expect between([1, 3, 5], [5]) == 2 and is_enough([1, 3, 5], [5])
  expect between([1, 1, 1], []) == 1 and not is_enough([1, 1, 1], [])
  expect between([1, 3, 5], [7, 7, 7, 7]) == -1
}

test "errors are gathered by the side and the block where they stand" {
  oak = helpers.straight()
  houses =
    helpers.houses([(1, 10, 5), (2, 20, 5), (3, 20, -5), (999, 30, 0), (5, 110, 5), (7, 100, 5)])
  errors = Errors(oak, houses, verdicts.check(oak, houses))
  expect errors.on_side((0, :left)) == [2] and errors.on_side((0, :right)) == [3]
  expect errors.on_block(0) == [2, 3, 999] and errors.on_run([1, 0]) == [5, 2, 3, 999]
  expect errors.on_street == [2, 3, 999, 5]
}
