import ./geometry { Radius }
import ./helpers { HouseRows }

// Two blocks in a row, with these left ranges and no right ones.
fn with_left(first: (HouseNumber, HouseNumber), second: (HouseNumber, HouseNumber)) -> Street {
  var oak = helpers.straight()
  for at, (from, to) in [first, second] {
    oak.blocks[at].left = Range { from, to }
    oak.blocks[at].right = none
  }

  oak
}

fn found(street: Street, rows: HouseRows, radius: Radius? = none) -> List<Text> {
  houses = helpers.houses(rows)
  find(street, houses, verdicts.check(street, houses, radius))
    .map(((block, side), range) => "{block} {side.name} {range.from} to {range.to}")
}

test "a range grows both ways to its last correct houses, and keeps its direction" {
  expect found(with_left((21, 49), (101, 199)), [(11, 10, 5), (55, 90, 5)]) == ["0 left 11 to 55"]
  expect found(with_left((49, 21), (101, 199)), [(11, 90, 5), (55, 10, 5)]) == ["0 left 55 to 11"]
}

test "a range of one number rises" {
  oak = with_left((21, 21), (101, 199))
  expect found(oak, [(11, 10, 5), (55, 90, 5)]) == ["0 left 11 to 55"]
  expect found(oak, [(11, 90, 5), (55, 10, 5)]).is_empty()
}

test "one building, or a range with both kinds of number, gets no extension" {
  expect found(with_left((1, 49), (101, 199)), [(55, 80, 5), (55, 90, 5)]).is_empty()
  expect found(with_left((1, 50), (101, 199)), [(53, 80, 5), (55, 90, 5)]).is_empty()
}

test "one house is enough if it clears a neighbor too" {
  expect found(with_left((1, 49), (101, 199)), [(3, 10, 5), (51, 20, 5), (1, 30, 5)])
    == ["0 left 1 to 51"]
}

test "a range stops before another's numbers, but passes those of the other parity" {
  rows: HouseRows = [(51, 10, 5), (59, 20, 5), (61, 30, 5), (71, 40, 5)]
  expect found(with_left((1, 49), each((61, 61), (60, 63), (65, 60))), rows) == ["0 left 1 to 59"]
  expect found(with_left((1, 49), (50, 98)), rows) == ["0 left 1 to 71"]
  expect found(with_left((1, 49), (41, 51)), rows).is_empty()
}

test "a range reaches the lowest and the highest house numbers" {
  top = Int.max_value()
  expect found(with_left((4, 8), (top, top)), [(0, 10, 5), (top - 1, 20, 5)])
    == ["0 left 0 to {top - 1}"]
  expect found(with_left((5, 9), (top - 1, top - 1)), [(1, 10, 5), (top, 20, 5)])
    == ["0 left 1 to {top}"]
  expect found(with_left((top, top), (top - 1, top)), [(1, 10, 5), (3, 20, 5)])
    == ["0 left 1 to {top}"]
}

test "no correct address is given up for an extension" {
  oak = with_left((1, 49), (101, 199))
  beyond: HouseRows = [(51, 20, 5), (53, 30, 5), (55, 40, 5), (57, 50, 5)]
  expect found(oak, beyond + [(1, 10, 5)]) == ["0 left 1 to 57"]
  expect found(oak, beyond + [(1, 60, 5)]).is_empty()
}

test "two extensions that would add the same number cancel, even if no house has it" {
  oak = with_left((1, 49), (101, 199))
  first: HouseRows = [(51, 10, 5), (71, 20, 5)]
  expect found(oak, first + [(each(61, 71), 110, 5), (99, 120, 5)]).is_empty()
  expect found(oak, first + [(73, 110, 5), (99, 120, 5)]) == ["0 left 1 to 71", "1 left 73 to 199"]
}

test "an extension that isn't made contests no other" {
  expect found(with_left((1, 49), (101, 199)), [
    (51, 10, 5),
    (71, 20, 5),
    (61, 110, 5),
    (2, 120, 5),
  ]) == ["0 left 1 to 71"]
}

test "ranges that overlap already may grow apart" {
  rows: HouseRows = [(1, 10, 5), (3, 20, 5), (51, 110, 5), (53, 120, 5)]
  expect found(with_left((11, 49), (11, 49)), rows) == ["0 left 1 to 49", "1 left 11 to 53"]
}

test "no range is extended to a far house, or on the strength of one" {
  oak = with_left((1, 49), (101, 199))
  expect found(oak, [(51, 10, 5), (55, 20, 5), (91, 30, 6)], 5) == ["0 left 1 to 55"]
  expect found(oak, [(51, 10, 5), (55, 20, 6)], 5).is_empty()
  expect found(oak, [(51, 10, 5), (55, 20, 5), (55, 20, 6)], 5).is_empty()
}
