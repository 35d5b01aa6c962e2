// Finds the houses that break the order along one side of one block.
part proofs/order

import ./placing { Station }

// `rank` should rise as `station` does.
pub data Stop { rank: Int, station: Station }

pub spec fn are_out_of_order(a: Stop, b: Stop) -> Bool {
  (a.rank < b.rank and a.station > b.station) or (a.rank > b.rank and a.station < b.station)
}

// Whether these are some of the stops, and no two of them are out of order.
pub spec fn is_in_order(stops: [Stop], set: [Stop]) -> Bool {
  every a in set {
    stops.has(a) and every b in set { not are_out_of_order(a, b) }
  }
}

// The units of one building share a rank, and so count as one house.
pub spec fn house_count(set: [Stop]) -> Int { SpecSet.of(set.map(stop => stop.rank)).size() }

// Whether the set is in order, and no other that's in order has more houses.
pub spec fn is_best(stops: [Stop], set: [Stop]) -> Bool {
  is_in_order(stops, set) and every other: List<Stop> {
    if is_in_order(stops, other) { house_count(other) <= house_count(set) }
  }
}

// Whether the stop is out of order with a member of any best set.
pub spec fn is_to_blame(stops: [Stop], stop: Stop) -> Bool {
  any set: List<Stop> {
    is_best(stops, set) and any other in set { are_out_of_order(stop, other) }
  }
}

// Returns each stop that's to blame, with another that it's out of order with.
//
// A stop is to blame if some smallest set of moves that would mend the order includes it. So a
// house that strayed far is blamed alone, and of two neighbors that swapped, both are. Equal stops,
// such as the units of one building, count as one.
pub fn misplaced(stops: [Stop]) -> Map<Stop, Stop> {
  claim every stop in stops { result.has(stop) == is_to_blame(stops, stop) }
  claim every a in stops {
    every b in stops {
      if are_out_of_order(a, b) { result.has(a) or result.has(b) }
    }
  }

  claim every stop, other in result { stops.has(other) and are_out_of_order(stop, other) }

  ranked = distinct_by_rank(stops)
  is_safe = in_every_longest_run(ranked.map(stop => stop.station))
  var blamed = Map<Stop, Stop>()

  // Among the lower ranks, the farthest stop is the one most surely out of order with this one.
  var farthest = 0
  for at, stop in ranked {
    invariant farthest <= at
    invariant every done in 0..at { ranked[done].station <= ranked[farthest].station }

    if stop.station >= ranked[farthest].station {
      farthest = at
    } else if not is_safe[at] {
      blamed[stop] = ranked[farthest]
    }
  }

  var earliest = ranked.size - 1
  for at, stop in reverse ranked {
    invariant earliest >= at - 1
    invariant every done in at..ranked.size { ranked[done].station >= ranked[earliest].station }
    invariant every later in 0..ranked.size {
      every earlier in 0..later {
        if ranked[earlier].station > ranked[later].station {
          (is_safe[later] or blamed.has(ranked[later]))
            and (earlier < at or is_safe[earlier] or blamed.has(ranked[earlier]))
        }
      }
    }

    if stop.station <= ranked[earliest].station {
      earliest = at
    } else if not is_safe[at] {
      blamed[stop] = ranked[earliest]
    }
  }

  blamed
}

fn distinct_by_rank(stops: [Stop]) -> List<Stop> {
  claim every stop: Stop { result.has(stop) == stops.has(stop) }
  claim every later in 0..result.size {
    every earlier in 0..later {
      (result[earlier].rank, result[earlier].station) <= (result[later].rank, result[later].station)
    }
  }

  var ranked = stops.sorted_by(stop => (stop.rank, stop.station))
  ranked.dedup()
  ranked
}

// A run is a subsequence that never falls.
fn in_every_longest_run(stations: [Station]) -> List<Bool> {
  claim result.size == stations.size
  claim every later in 0..stations.size {
    every earlier in 0..later {
      if result[earlier] and result[later] { stations[earlier] <= stations[later] }
    }
  }

  ending = run_lengths(stations)
  starting = run_lengths(stations.reversed().map(((index, foot)) => (-index, -foot))).reversed()
  prove are_starting_lengths(stations, starting)
  longest = ending.max() else return []
  is_in_one = List.filled_by(stations.size, at => ending[at] + starting[at] - 1 == longest)

  // Every longest run has one station at each depth, so it can only avoid one that has a rival.
  var rivals = List.filled(longest + 1, 0)
  for at, depth in ending {
    invariant every count in rivals { count >= 0 }
    invariant every done in 0..at {
      if is_in_one[done] { rivals[ending[done]] >= 1 }
    }

    invariant every later in 0..at {
      every earlier in 0..later {
        if is_in_one[earlier] and is_in_one[later] and ending[earlier] == ending[later] {
          rivals[ending[later]] >= 2
        }
      }
    }

    if is_in_one[at] { rivals[depth] += 1 }
  }

  prove every later in 0..stations.size {
    every earlier in 0..later {
      if is_in_one[earlier] and is_in_one[later] and stations[earlier] > stations[later] {
        rivals[ending[earlier]] >= 2 or rivals[ending[later]] >= 2
      }
    }
  } by {
    falling_pair_has_a_rival(stations, ending, starting, longest, earlier, later)
  }

  List.filled_by(stations.size, at => is_in_one[at] and rivals[ending[at]] == 1)
}

// The length of the longest run that ends at each station.
fn run_lengths(stations: [Station]) -> List<Int> {
  claim are_ending_lengths(stations, result)

  var lowest_ends = List<Station>(), lengths = List<Int>()

  // The index of the station that each of the lowest ends came from.
  spec var owners = List<Int>()
  for at, station in stations {
    invariant lengths.size == at and owners.size == lowest_ends.size
    invariant every done, length in lengths {
      1 <= length <= lowest_ends.size and lowest_ends[length - 1] <= stations[done]
    }

    invariant every depth, owner in owners {
      0 <= owner < at and lengths[owner] == depth + 1 and stations[owner] == lowest_ends[depth]
    }

    invariant every later in 0..lowest_ends.size {
      every earlier in 0..later { lowest_ends[earlier] <= lowest_ends[later] }
    }

    before = lowest_ends.partition_point(end => end <= station)
    if before == lowest_ends.size {
      lowest_ends.push(station)
    } else {
      lowest_ends[before] = station
    }

    spec owners = if before == owners.size {
      owners + [at]
    } else {
      owners.with_item_at(before, at)
    }

    lengths.push(before + 1)
  }

  lengths
}
