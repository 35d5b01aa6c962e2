// Finds the houses that break the order along one side of one block.
import ./placing { Station }

// `rank` should rise as `station` does.
pub data Stop { rank: Int, station: Station }

// Returns each stop that's to blame, with another that it's out of order with.
//
// A stop is to blame if some smallest set of moves that would mend the order includes it. So a
// house that strayed far is blamed alone, and of two neighbors that swapped, both are. Equal stops,
// such as the units of one building, count as one.
pub fn misplaced(stops: [Stop]) -> Map<Stop, Stop> {
  var ranked = stops.sorted_by(stop => (stop.rank, stop.station))
  ranked.dedup()

  is_safe = in_every_longest_run(ranked.map(stop => stop.station))
  var blamed = Map<Stop, Stop>()

  // Among the lower ranks, the farthest stop is the one most surely out of order with this one.
  var farthest = 0
  for at, stop in ranked {
    if stop.station >= ranked[farthest].station {
      farthest = at
    } else if not is_safe[at] {
      blamed[stop] = ranked[farthest]
    }
  }

  var earliest = ranked.size - 1
  for at, stop in reverse ranked {
    if stop.station <= ranked[earliest].station {
      earliest = at
    } else if not is_safe[at] {
      blamed[stop] = ranked[earliest]
    }
  }

  blamed
}

// A run is a subsequence that never falls.
fn in_every_longest_run(stations: [Station]) -> List<Bool> {
  ending = run_lengths(stations)
  starting = run_lengths(stations.reversed().map(((index, foot)) => (-index, -foot))).reversed()
  longest = ending.max() else return []
  is_in_one = List.filled_by(stations.size, at => ending[at] + starting[at] - 1 == longest)

  // Every longest run has one station at each depth, so it can only avoid one that has a rival.
  var rivals = List.filled(longest + 1, 0)
  for at, depth in ending {
    if is_in_one[at] { rivals[depth] += 1 }
  }

  List.filled_by(stations.size, at => is_in_one[at] and rivals[ending[at]] == 1)
}

// The length of the longest run that ends at each station.
fn run_lengths(stations: [Station]) -> List<Int> {
  var lowest_ends = List<Station>(), lengths = List<Int>()
  for station in stations {
    before = lowest_ends.partition_point(end => end <= station)
    if before == lowest_ends.size {
      lowest_ends.push(station)
    } else {
      lowest_ends[before] = station
    }

    lengths.push(before + 1)
  }

  lengths
}
