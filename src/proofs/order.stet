// The lemmas behind the claims in order.stet.
part of order

spec fn are_ranked(stops: [Stop]) -> Bool {
  every later in 0..stops.size {
    every earlier in 0..later {
      (stops[earlier].rank, stops[earlier].station) < (stops[later].rank, stops[later].station)
    }
  }
}

// The same, but with each rank's stops from the farthest back.
spec fn are_lined_up(stops: [Stop]) -> Bool {
  every later in 0..stops.size {
    every earlier in 0..later {
      stops[earlier].rank < stops[later].rank
        or (stops[earlier].rank == stops[later].rank
          and stops[earlier].station > stops[later].station)
    }
  }
}

// The longest chain that ends at a station is one longer than the longest that it could continue.
spec fn is_ending_length(stations: [Station], lengths: [Int], at: Int) -> Bool {
  require 0 <= at < lengths.size <= stations.size

  lengths[at] >= 1
    and (every earlier in 0..at {
      if stations[earlier] <= stations[at] { lengths[earlier] < lengths[at] }
    })
    and (lengths[at] == 1 or any earlier in 0..at {
      stations[earlier] <= stations[at] and lengths[earlier] == lengths[at] - 1
    })
}

spec fn are_ending_lengths(stations: [Station], lengths: [Int]) -> Bool {
  lengths.size == stations.size
    and every at in 0..lengths.size { is_ending_length(stations, lengths, at) }
}

// The same, for the chains that start at each station.
spec fn is_starting_length(stations: [Station], lengths: [Int], at: Int) -> Bool {
  require 0 <= at < lengths.size == stations.size

  lengths[at] >= 1
    and (every later in at + 1..stations.size {
      if stations[at] <= stations[later] { lengths[later] < lengths[at] }
    })
    and (lengths[at] == 1 or any later in at + 1..stations.size {
      stations[at] <= stations[later] and lengths[later] == lengths[at] - 1
    })
}

spec fn are_starting_lengths(stations: [Station], lengths: [Int]) -> Bool {
  lengths.size == stations.size
    and every at in 0..lengths.size { is_starting_length(stations, lengths, at) }
}

spec fn are_chain_lengths(
  stations: [Station],
  ending: [Int],
  starting: [Int],
  longest: Int,
) -> Bool {
  are_ending_lengths(stations, ending)
    and are_starting_lengths(stations, starting)
    and every length in ending { length <= longest }
}

proof fn no_chain_is_longer(
  stations: [Station],
  ending: [Int],
  starting: [Int],
  longest: Int,
  at: Int,
) {
  require are_chain_lengths(stations, ending, starting, longest), 0 <= at < stations.size
  decreases stations.size - at

  claim ending[at] + starting[at] - 1 <= longest

  prove every later in at + 1..stations.size {
    if stations[at] <= stations[later] { ending[at] + starting[later] <= longest }
  } by {
    no_chain_is_longer(stations, ending, starting, longest, later)
  }
}

// Whether these are some of the stops, in order, with one for each house.
spec fn is_chain(stops: [Stop], chain: [Stop]) -> Bool {
  (every stop in chain { stops.has(stop) }) and every later in 0..chain.size {
    every earlier in 0..later {
      chain[earlier].rank < chain[later].rank and chain[earlier].station <= chain[later].station
    }
  }
}

spec fn stations_of(stops: [Stop]) -> [Station] { stops.map(stop => stop.station) }

spec fn chain_ending(stops: [Stop], ending: [Int], at: Int) -> [Stop] {
  require are_lined_up(stops), are_ending_lengths(stations_of(stops), ending), 0 <= at < stops.size
  decreases at

  claim result.size == ending[at] >= 1 and result[result.size - 1] == stops[at]
  claim is_chain(stops, result)

  previous = range_list(0, at).first_where(
    earlier => stops[earlier].station <= stops[at].station and ending[earlier] == ending[at] - 1
  )
  if previous is some(earlier) {
    chain_ending(stops, ending, earlier) + [stops[at]]
  } else {
    [stops[at]]
  }
}

spec fn chain_starting(stops: [Stop], starting: [Int], at: Int) -> [Stop] {
  require are_lined_up(stops),
    are_starting_lengths(stations_of(stops), starting),
    0 <= at < stops.size
  decreases stops.size - at

  claim result.size == starting[at] >= 1 and result[0] == stops[at]
  claim is_chain(stops, result)

  prove is_starting_length(stations_of(stops), starting, at)

  next = range_list(0, stops.size).first_where(later => {
    later > at and stops[at].station <= stops[later].station and starting[later] == starting[at] - 1
  })

  if next is some(later) {
    [stops[at]] + chain_starting(stops, starting, later)
  } else {
    [stops[at]]
  }
}

// The longest chain through a stop is a set in order, with a house for each of its stops.
spec fn chain_through(stops: [Stop], ending: [Int], starting: [Int], at: Int) -> Choice {
  opaque

  require are_lined_up(stops), 0 <= at < stops.size
  require are_ending_lengths(stations_of(stops), ending),
    are_starting_lengths(stations_of(stops), starting)

  claim is_in_order(stops, result.stops) and result.stops.has(stops[at])
  claim house_count(result.stops) >= ending[at] + starting[at] - 1

  chain = chain_ending(stops, ending, at) + chain_starting(stops, starting, at)[1..]
  prove is_chain(stops, chain)
  proof pigeonhole(chain, stop => stop.rank, SpecSet.of(chain.map(stop => stop.rank)).keys())
  Choice { stops: chain }
}

// The index of a stop in the set that has the rank. It's `at` if that will do.
spec fn member_with(stops: [Stop], set: [Stop], at: Int, rank: Int) -> Int {
  opaque

  require 0 <= at < stops.size, is_in_order(stops, set), set.has(stops[at])

  claim 0 <= result < stops.size and set.has(stops[result])
  claim if set.any(stop => stop.rank == rank) { stops[result].rank == rank }
  claim if stops[result].rank == stops[at].rank { result == at }

  if stops[at].rank == rank { return at }
  stops.find_where(stop => stop.rank == rank and set.has(stop)) else at
}

// Each house of a set in order has a depth of its own in the longest chain through any of its
// stops.
proof fn no_set_has_more(stops: [Stop], ending: [Int], starting: [Int], set: [Stop], at: Int) {
  require are_lined_up(stops), 0 <= at < stops.size, is_in_order(stops, set), set.has(stops[at])
  require are_ending_lengths(stations_of(stops), ending),
    are_starting_lengths(stations_of(stops), starting)

  claim house_count(set) <= ending[at] + starting[at] - 1

  ranks = SpecSet.of(set.map(stop => stop.rank)).keys()
  members = ranks.map(rank => member_with(stops, set, at, rank))
  prove every n, member in members { stops[member].rank == ranks[n] }
  prove every a in members {
    every b in members {
      if a < b { ending[a] < ending[b] and starting[a] > starting[b] }
    }
  }

  prove every a in members {
    (if a < at { ending[a] < ending[at] }) and (if a > at { starting[a] < starting[at] })
  }

  length = ending[at] + starting[at] - 1
  depths =
    members.map(member => if member <= at { ending[member] } else { length + 1 - starting[member] })
  pigeonhole_in_range(depths, depth => depth, 1, length + 1)
}

proof fn longest_chains_are_best(
  ranked: [Stop],
  stops: [Stop],
  ending: [Int],
  starting: [Int],
  longest: Int,
  at: Int,
) {
  require every stop: Stop { ranked.has(stop) == stops.has(stop) }
  require are_lined_up(stops), 0 <= at < stops.size
  require are_chain_lengths(stations_of(stops), ending, starting, longest), ending.has(longest)

  claim is_in_a_best_set(ranked, stops[at]) == (ending[at] + starting[at] - 1 == longest)

  prove every set: Choice {
    if is_in_order(ranked, set.stops) { house_count(set.stops) <= longest }
  } by {
    if set.stops.size > 0 and stops.find(set.stops[0]) is some(member) {
      no_set_has_more(stops, ending, starting, set.stops, member)
      no_chain_is_longer(stations_of(stops), ending, starting, longest, member)
    }
  }

  own = chain_through(stops, ending, starting, at)
  prove is_in_order(ranked, own.stops)
  best = chain_through(stops, ending, starting, ending.find(longest) else 0)
  prove is_in_order(ranked, best.stops) and house_count(best.stops) >= longest
  prove if ending[at] + starting[at] - 1 == longest { is_best(ranked, own.stops) }
  prove every set: Choice {
    if is_best(ranked, set.stops) and set.stops.has(stops[at]) {
      ending[at] + starting[at] - 1 == longest
    }
  } by {
    no_set_has_more(stops, ending, starting, set.stops, at)
    no_chain_is_longer(stations_of(stops), ending, starting, longest, at)
  }
}

// A stop that isn't to blame can join a best set, and so is in one.
proof fn blameless_is_in_a_best_set(stops: [Stop], stop: Stop) {
  require stops.has(stop), not is_to_blame(stops, stop)
  require any member in stops { is_in_a_best_set(stops, member) }

  claim is_in_a_best_set(stops, stop)

  prove every set: Choice {
    if is_best(stops, set.stops) { is_in_a_best_set(stops, stop) }
  } by {
    wider = Choice { stops: set.stops + [stop] }
    pigeonhole(
      SpecSet.of(set.stops.map(each => each.rank)).keys(),
      rank => rank,
      SpecSet.of(wider.stops.map(each => each.rank)).keys(),
    )
  }
}

// Neither the order of the stops nor their repeats change who is to blame.
pub proof fn blame_goes_by_members(a: [Stop], b: [Stop], stop: Stop) {
  require every each: Stop { a.has(each) == b.has(each) }

  claim is_to_blame(a, stop) == is_to_blame(b, stop)

  prove every set: Choice { is_in_order(a, set.stops) == is_in_order(b, set.stops) }
}
