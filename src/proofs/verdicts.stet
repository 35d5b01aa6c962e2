// The lemmas behind the claims on order in verdicts.stet.
part of verdicts

spec fn has_a_block(street: Street, placement: Placement) -> Bool {
  if placement.position is :sure(spot) { spot.block < street.blocks.size } else { true }
}

// Whether the rows have the stops of the first `count` houses, and no others.
spec fn are_rows(
  street: Street,
  houses: [House],
  placements: [Placement],
  rows: Rows,
  count: Int,
) -> Bool {
  require 0 <= count <= houses.size == placements.size
  require every placement in placements { has_a_block(street, placement) }

  (every key, row in rows {
    every member in row {
      0 <= member.0 < count
        and stop_of(street, placements[member.0], houses[member.0].number) == (key, member.1)
    }
  })
    and every at in 0..count {
      if stop_of(street, placements[at], houses[at].number) is some((key, stop)) {
        rows.get(key) is some(row) and row.has((at, stop))
      }
    }
}

// Whether some house with that number stands in the wrong order with the one at `at`.
spec fn has_clash(
  street: Street,
  houses: [House],
  placements: [Placement],
  at: Int,
  number: Int,
) -> Bool {
  0 <= at < houses.size == placements.size and any other, house in houses {
    house.number == number
      and are_swapped(
        street,
        (placements[at], houses[at].number),
        (placements[other], house.number),
      )
  }
}

// Whether at least one of every two that are out of order has a clash.
spec fn is_blamed(row: [(Int, Stop)], clashes: Map<Int, HouseNumber>) -> Bool {
  every a in row {
    every b in row {
      if are_out_of_order(a.1, b.1) { clashes.has(a.0) or clashes.has(b.0) }
    }
  }
}

// Ranks and stations say just what the ranges and the places do.
proof fn stops_show_swaps(
  street: Street,
  a: Placement,
  a_number: HouseNumber,
  b: Placement,
  b_number: HouseNumber,
) {
  require has_a_block(street, a), has_a_block(street, b)

  claim are_swapped(street, (a, a_number), (b, b_number))
    == (stop_of(street, a, a_number) is some(first)
      and stop_of(street, b, b_number) is some(second)
      and first.0 == second.0
      and are_out_of_order(first.1, second.1))
}

// A stop in the row is some house's, and its rank is that house's number, or the negative of it.
proof fn blame_has_a_clash(
  street: Street,
  houses: [House],
  placements: [Placement],
  rows: Rows,
  key: BlockSide,
  at: Int,
  stop: Stop,
  other: Stop,
) {
  require every placement in placements { has_a_block(street, placement) }
  require placements.size == houses.size and are_rows(street, houses, placements, rows, houses.size)
  require rows.get(key) is some(row)
    and row.has((at, stop))
    and any member in row { member.1 == other }
  require are_out_of_order(stop, other)

  claim has_clash(street, houses, placements, at, number_of(other.rank))
}

// A row has just the stops of its side, so it blames the same ones.
proof fn row_shows_blame(
  street: Street,
  houses: [House],
  placements: [Placement],
  rows: Rows,
  key: BlockSide,
  row: [(Int, Stop)],
  member: (Int, Stop),
) {
  require every placement in placements { has_a_block(street, placement) }
  require placements.size == houses.size and are_rows(street, houses, placements, rows, houses.size)
  require rows.get(key) is some(own) and own == row and row.has(member)

  spec stops = row.map(((_, stop)) => stop)
  claim is_to_blame(street, houses, placements, member.0) == order.is_to_blame(stops, member.1)

  order.blame_goes_by_members(stops, stops_on(street, houses, placements, key), member.1)
}

// On one side, the stops that count as one house are those with one number.
pub proof fn ranks_show_numbers(
  street: Street,
  a: Placement,
  a_number: HouseNumber,
  b: Placement,
  b_number: HouseNumber,
) {
  require has_a_block(street, a), has_a_block(street, b)

  claim (stop_of(street, a, a_number) is not none) == is_at_home(street, a, a_number)
  claim if stop_of(street, a, a_number) is some(first)
      and stop_of(street, b, b_number) is some(second)
      and a.position is :sure(here)
      and b.position is :sure(there) {
    (first.0 == second.0) == (here.block == there.block and here.side == there.side)
      and (first.0 != second.0 or (first.1.rank == second.1.rank) == (a_number == b_number))
  }
}
