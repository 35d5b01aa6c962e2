// The ranks to blame, when they stand in this order along the street.
fn blamed(ranks: [Int]) -> List<Int> {
  stops = List.filled_by(ranks.size, at => Stop { rank: ranks[at], station: (0, i128(at)) })
  misplaced(stops).keys().map(stop => stop.rank).sorted()
}

test "houses in order aren't blamed" {
  expect blamed([]).is_empty()
  expect blamed([2, 4, 4, 10]).is_empty()
}

test "a stray is blamed alone, and swapped neighbors together" {
  expect blamed([2, 20, 4, 6, 8]) == [20]
  expect blamed([2, 6, 4, 8]) == [4, 6]
  expect blamed([8, 6, 4, 2]) == [2, 4, 6, 8]
}

test "a stack of units doesn't outvote its neighbors" {
  tower = Stop { rank: 9, station: (0, 0) }
  stops = [
    tower,
    tower,
    tower,
    Stop { rank: 1, station: (0, 1) },
    Stop { rank: 3, station: (0, 2) },
  ]
  expect misplaced(stops).keys() == [tower]
}

fn clash(a: Stop, b: Stop) -> Bool {
  (a.rank < b.rank and a.station > b.station) or (a.rank > b.rank and a.station < b.station)
}

type Few = Int where 0 <= it <= 5

test "blame matches a search of every subset" (draws: [(Few, Few); 8], count: u8) {
  stops = draws.first_items(Int(count) % 9)
    .map(((rank, at)) => Stop { rank, station: (at / 2, i128(at % 2)) })
  distinct = Set.of(stops).keys()

  var most = 0, always_kept = 0
  for subset in 0..(1 << distinct.size) {
    var kept = List<Stop>()
    for at, stop in distinct {
      if ((subset >> at) & 1) == 1 { kept.push(stop) }
    }

    if kept.size < most or kept.any(a => kept.any(b => clash(a, b))) { continue }
    always_kept = if kept.size > most { subset } else { always_kept & subset }
    most = kept.size
  }

  found = misplaced(stops)
  for at, stop in distinct { expect found.has(stop) == (((always_kept >> at) & 1) == 0) }
  for stop, other in found { expect stops.has(other) and clash(stop, other) }

  passed = stops.filter(stop => not found.has(stop))
  expect not passed.any(a => passed.any(b => clash(a, b)))
}
