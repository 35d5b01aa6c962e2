// The lemmas behind the claims in order.stet.
part of order

// The longest run that ends at a station is one longer than the longest that it could continue.
spec fn is_ending_length(stations: [Station], lengths: [Int], at: Int) -> Bool {
  require 0 <= at < lengths.size <= stations.size

  lengths[at] >= 1
    and (every earlier in 0..at {
      if stations[earlier] <= stations[at] { lengths[earlier] < lengths[at] }
    })
    and (lengths[at] == 1 or any earlier in 0..at {
      stations[earlier] <= stations[at] and lengths[earlier] == lengths[at] - 1
    })
}

spec fn are_ending_lengths(stations: [Station], lengths: [Int]) -> Bool {
  lengths.size == stations.size
    and every at in 0..lengths.size { is_ending_length(stations, lengths, at) }
}

// The same, for the runs that start at each station.
spec fn is_starting_length(stations: [Station], lengths: [Int], at: Int) -> Bool {
  require 0 <= at < lengths.size == stations.size

  lengths[at] >= 1
    and (every later in at + 1..stations.size {
      if stations[at] <= stations[later] { lengths[later] < lengths[at] }
    })
    and (lengths[at] == 1 or any later in at + 1..stations.size {
      stations[at] <= stations[later] and lengths[later] == lengths[at] - 1
    })
}

spec fn are_starting_lengths(stations: [Station], lengths: [Int]) -> Bool {
  lengths.size == stations.size
    and every at in 0..lengths.size { is_starting_length(stations, lengths, at) }
}

spec fn are_run_lengths(stations: [Station], ending: [Int], starting: [Int], longest: Int) -> Bool {
  are_ending_lengths(stations, ending)
    and are_starting_lengths(stations, starting)
    and every length in ending { length <= longest }
}

proof fn no_run_is_longer(
  stations: [Station],
  ending: [Int],
  starting: [Int],
  longest: Int,
  at: Int,
) {
  require are_run_lengths(stations, ending, starting, longest), 0 <= at < stations.size
  decreases stations.size - at

  claim ending[at] + starting[at] - 1 <= longest

  prove every later in at + 1..stations.size {
    if stations[at] <= stations[later] { ending[at] + starting[later] <= longest }
  } by {
    no_run_is_longer(stations, ending, starting, longest, later)
  }
}

// A longest run through a station has one before it at each lesser depth.
proof fn run_has_each_depth(
  stations: [Station],
  ending: [Int],
  starting: [Int],
  longest: Int,
  at: Int,
  depth: Int,
) {
  require are_run_lengths(stations, ending, starting, longest), 0 <= at < stations.size
  require ending[at] + starting[at] - 1 == longest, 1 <= depth <= ending[at]
  decreases at

  claim any other in 0..at + 1 {
    ending[other] == depth
      and depth + starting[other] - 1 == longest
      and stations[other] <= stations[at]
  }

  previous = range_list(0, at)
    .first_where(earlier => stations[earlier] <= stations[at] and ending[earlier] == ending[at] - 1)
  if depth < ending[at] and previous is some(earlier) {
    no_run_is_longer(stations, ending, starting, longest, earlier)
    run_has_each_depth(stations, ending, starting, longest, earlier, depth)
  }
}

// Two stations that fall aren't in one run. So if each is in a longest run, the deeper one's run
// has a rival for the other.
proof fn falling_pair_has_a_rival(
  stations: [Station],
  ending: [Int],
  starting: [Int],
  longest: Int,
  earlier: Int,
  later: Int,
) {
  require are_run_lengths(stations, ending, starting, longest), 0 <= earlier < later < stations.size
  require ending[earlier] + starting[earlier] - 1 == longest,
    ending[later] + starting[later] - 1 == longest
  require stations[earlier] > stations[later]

  spec (deep, shallow) = (
    if ending[earlier] <= ending[later] { later } else { earlier },
    if ending[earlier] <= ending[later] { earlier } else { later },
  )
  claim any rival in 0..stations.size {
    rival != shallow
      and ending[rival] == ending[shallow]
      and ending[rival] + starting[rival] - 1 == longest
  }

  run_has_each_depth(stations, ending, starting, longest, deep, ending[shallow])
}
