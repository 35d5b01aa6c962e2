// The ranks to blame, when they stand in this order along the street.
fn blamed(ranks: [Int]) -> List<Int> {
  stops = List.filled_by(ranks.size, at => Stop { rank: ranks[at], station: (0, i128(at)) })
  misplaced(stops).keys().map(stop => stop.rank).sorted()
}

test "houses in order aren't blamed" {
  expect blamed([]).is_empty()
  expect blamed([2, 4, 4, 10]).is_empty()
}

test "a stray is blamed alone, and swapped neighbors together" {
  expect blamed([2, 20, 4, 6, 8]) == [20]
  expect blamed([2, 6, 4, 8]) == [4, 6]
  expect blamed([8, 6, 4, 2]) == [2, 4, 6, 8]
}

test "a stack of units doesn't outvote its neighbors" {
  tower = Stop { rank: 9, station: (0, 0) }
  stops = [
    tower,
    tower,
    tower,
    Stop { rank: 1, station: (0, 1) },
    Stop { rank: 3, station: (0, 2) },
  ]
  expect misplaced(stops).keys() == [tower]
}

fn clash(a: Stop, b: Stop) -> Bool {
  (a.rank < b.rank and a.station > b.station) or (a.rank > b.rank and a.station < b.station)
}

type Few = Int where 0 <= it <= 5

fn drawn_stops(draws: [(Few, Few)]) -> List<Stop> {
  draws.map(((rank, at)) => Stop { rank, station: (at / 2, i128(at % 2)) })
}

test "blame matches a search of every subset" (draws: [(Few, Few); 8], count: u8) {
  stops = drawn_stops(draws.first_items(Int(count) % 9))

  var most = 0, in_best_sets = Set<Stop>()
  for subset in 0..(1 << stops.size) {
    var kept = List<Stop>()
    for at, stop in stops {
      if ((subset >> at) & 1) == 1 { kept.push(stop) }
    }

    houses = Set.of(kept.map(stop => stop.rank)).size
    if houses < most or kept.any(a => kept.any(b => clash(a, b))) { continue }
    if houses > most { in_best_sets.clear() }
    in_best_sets.extend(kept)
    most = houses
  }

  found = misplaced(stops)
  for stop in stops {
    expect found.has(stop) == in_best_sets.any(other => clash(stop, other))
  }

  for stop, other in found { expect stops.has(other) and clash(stop, other) }

  passed = stops.filter(stop => not found.has(stop))
  expect not passed.any(a => passed.any(b => clash(a, b)))
}

test "the stop that's named is the earliest of a higher rank, or else the farthest of a lower" (
  draws: [(Few, Few); 8],
) {
  stops = drawn_stops(draws)
  for stop, named in misplaced(stops) {
    clashing = stops.filter(other => clash(stop, other))
    higher = clashing.filter(other => other.rank > stop.rank)
    expect named
      == if higher.is_empty() {
        clashing.max_by(other => (other.station, other.rank))
      } else {
        higher.min_by(other => (other.station, other.rank))
      }
  }
}
