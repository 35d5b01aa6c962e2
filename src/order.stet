// Finds the houses that break the order along one side of one block.
part proofs/order

import ./placing { Station }

// `rank` should rise as `station` does.
pub data Stop { rank: Int, station: Station }

pub spec fn are_out_of_order(a: Stop, b: Stop) -> Bool {
  (a.rank < b.rank and a.station > b.station) or (a.rank > b.rank and a.station < b.station)
}

// Whether these are some of the stops, and no two of them are out of order.
pub spec fn is_in_order(stops: [Stop], set: [Stop]) -> Bool {
  every a in set {
    stops.has(a) and every b in set { not are_out_of_order(a, b) }
  }
}

// The units of one building share a rank, and so count as one house.
pub spec fn house_count(set: [Stop]) -> Int { SpecSet.of(set.map(stop => stop.rank)).size() }

// A choice of stops, of any size.
pub spec data Choice { stops: List<Stop> }

// Whether the set is in order, and no other that's in order has more houses.
pub spec fn is_best(stops: [Stop], set: [Stop]) -> Bool {
  is_in_order(stops, set) and every other: Choice {
    if is_in_order(stops, other.stops) { house_count(other.stops) <= house_count(set) }
  }
}

pub spec fn is_in_a_best_set(stops: [Stop], stop: Stop) -> Bool {
  opaque
  any set: Choice { is_best(stops, set.stops) and set.stops.has(stop) }
}

pub spec fn is_to_blame(stops: [Stop], stop: Stop) -> Bool {
  any other in stops {
    is_in_a_best_set(stops, other) and are_out_of_order(stop, other)
  }
}

// Returns each stop that's to blame, with another that it's out of order with.
//
// A stop is to blame if it's out of order with a member of any best set. So a house that strayed
// far is blamed alone, and of two neighbors that swapped, both are.
pub fn misplaced(stops: [Stop]) -> Map<Stop, Stop> {
  claim every stop in stops { result.has(stop) == is_to_blame(stops, stop) }
  claim every a in stops {
    every b in stops {
      if are_out_of_order(a, b) { result.has(a) or result.has(b) }
    }
  }

  claim every stop, other in result { stops.has(other) and are_out_of_order(stop, other) }

  ranked = distinct_by_rank(stops)
  best = in_best_sets(ranked)
  with_best = clashes(ranked, ranked.map(stop => best.has(stop)))
  prove every at, stop in ranked { (with_best[at] is not none) == is_to_blame(ranked, stop) }
  prove every stop in stops { is_to_blame(stops, stop) == is_to_blame(ranked, stop) } by {
    blame_goes_by_members(stops, ranked, stop)
  }

  prove every a in stops {
    every b in stops {
      if are_out_of_order(a, b) { is_to_blame(ranked, a) or is_to_blame(ranked, b) }
    }
  } by {
    if not is_to_blame(ranked, a) { blameless_is_in_a_best_set(ranked, a) }
  }

  // The stop that's named needn't be in a best set.
  with_any = clashes(ranked, List.filled(ranked.size, true))
  var blamed = Map<Stop, Stop>()
  for at, stop in ranked {
    invariant every done in 0..at {
      if with_best[done] is not none { blamed.has(ranked[done]) }
    }

    invariant every own, other in blamed {
      is_to_blame(ranked, own) and ranked.has(other) and are_out_of_order(own, other)
    }

    if with_best[at] is not none and with_any[at] is some(other) { blamed[stop] = ranked[other] }
  }

  blamed
}

// For each stop, the index of a rival that it's out of order with, if there is one.
fn clashes(ranked: [Stop], is_rival: [Bool]) -> List<Int?> {
  require is_rival.size == ranked.size
  proved require are_ranked(ranked)

  claim result.size == ranked.size
  claim every at, stop in ranked {
    if result[at] is some(other) {
      0 <= other < ranked.size and is_rival[other] and are_out_of_order(stop, ranked[other])
    } else {
      every other in 0..ranked.size {
        not (is_rival[other] and are_out_of_order(stop, ranked[other]))
      }
    }
  }

  var found = List<Int?>()

  // Among the lower ranks, the farthest rival is the one most surely out of order with this stop.
  var farthest: Int? = none
  for at, stop in ranked {
    invariant found.size == at
    invariant if farthest is some(rival) { 0 <= rival < at and is_rival[rival] }
    invariant every done in 0..at {
      if is_rival[done] {
        farthest is some(rival) and ranked[done].station <= ranked[rival].station
      }
    }

    if farthest is some(rival) and ranked[rival].station > stop.station {
      found.push(rival)
    } else {
      found.push(none)
      if is_rival[at] { farthest = at }
    }
  }

  var earliest: Int? = none
  for at, stop in reverse ranked {
    invariant if earliest is some(rival) { at <= rival < ranked.size and is_rival[rival] }
    invariant every done in at..ranked.size {
      if is_rival[done] {
        earliest is some(rival) and ranked[done].station >= ranked[rival].station
      }
    }

    invariant every own in 0..ranked.size {
      if found[own] is some(other) {
        0 <= other < ranked.size
          and is_rival[other]
          and are_out_of_order(ranked[own], ranked[other])
      } else {
        every other in 0..ranked.size {
          if is_rival[other] and (other < own or own >= at) {
            not are_out_of_order(ranked[own], ranked[other])
          }
        }
      }
    }

    if earliest is some(rival) and ranked[rival].station < stop.station {
      found[at] = rival
    } else if is_rival[at] {
      earliest = at
    }
  }

  found
}

fn distinct_by_rank(stops: [Stop]) -> List<Stop> {
  claim every stop: Stop { result.has(stop) == stops.has(stop) }
  claim are_ranked(result)

  var ranked = stops.sorted_by(stop => (stop.rank, stop.station))
  ranked.dedup()
  ranked
}

// The stops that are in at least one best set.
//
// A chain is a subsequence that never falls. With each rank's stops lined up from the farthest
// back, a chain can take only one of them, so its length counts houses.
fn in_best_sets(ranked: [Stop]) -> Set<Stop> {
  proved require are_ranked(ranked)
  claim every stop in ranked { result.has(stop) == is_in_a_best_set(ranked, stop) }
  claim ranked.size == 0 or any stop in ranked { result.has(stop) }

  prove ranked.all_distinct(stop => stop)
  lined_up = ranked.sorted_by(stop => (stop.rank, -stop.station.0, -stop.station.1))
  prove lined_up.all_distinct(stop => stop)
  prove are_lined_up(lined_up)
  stations = lined_up.map(stop => stop.station)
  ending = chain_lengths(stations)
  starting = chain_lengths(stations.reversed().map(((index, foot)) => (-index, -foot))).reversed()
  prove are_starting_lengths(stations, starting)
  longest = ending.max() else return Set()

  prove every at, stop in lined_up {
    is_in_a_best_set(ranked, stop) == (ending[at] + starting[at] - 1 == longest)
  } by {
    longest_chains_are_best(ranked, lined_up, ending, starting, longest, at)
  }

  var best = Set<Stop>()
  for at, stop in lined_up {
    invariant every own in best { is_in_a_best_set(ranked, own) }
    invariant every done in 0..at {
      if is_in_a_best_set(ranked, lined_up[done]) { best.has(lined_up[done]) }
    }

    if ending[at] + starting[at] - 1 == longest { best.add(stop) }
  }

  best
}

// The length of the longest chain that ends at each station.
fn chain_lengths(stations: [Station]) -> List<Int> {
  claim are_ending_lengths(stations, result)

  var lowest_ends = List<Station>(), lengths = List<Int>()

  // The index of the station that each of the lowest ends came from.
  spec var owners = List<Int>()
  for at, station in stations {
    invariant lengths.size == at and owners.size == lowest_ends.size
    invariant every done, length in lengths {
      1 <= length <= lowest_ends.size and lowest_ends[length - 1] <= stations[done]
    }

    invariant every depth, owner in owners {
      0 <= owner < at and lengths[owner] == depth + 1 and stations[owner] == lowest_ends[depth]
    }

    invariant every later in 0..lowest_ends.size {
      every earlier in 0..later { lowest_ends[earlier] <= lowest_ends[later] }
    }

    before = lowest_ends.partition_point(end => end <= station)
    if before == lowest_ends.size {
      lowest_ends.push(station)
    } else {
      lowest_ends[before] = station
    }

    spec owners = if before == owners.size {
      owners + [at]
    } else {
      owners.with_item_at(before, at)
    }

    lengths.push(before + 1)
  }

  lengths
}
