// Compares where each house stands with where its number says that it should.
part proofs/verdicts

import ./geometry { Point, Radius }
import ./order { Stop, are_out_of_order }
import ./placing { Placement }
import ./streets { BlockSide, HouseNumber, Range, Street }

pub data House { number: HouseNumber, point: Point }

pub type Verdict =
  | correct
  | wrong_side                 // Its block has its number, but on the other side.
  | wrong_block                // Only another block has its number.
  | out_of_range               // No block has its number.
  | out_of_order(HouseNumber)  // It and that number stand in the wrong order.
  | too_far                    // It's farther from its street than the radius.
  | ambiguous
  | ambiguous_and_too_far
  | no_side  // It's in its block, but on the line or straight past a dead end.

pub fn Verdict.is_error(self) -> Bool {
  claim result == (self is not :correct | :ambiguous | :ambiguous_and_too_far | :no_side)

  match self {
    :wrong_side | :wrong_block | :out_of_range | :out_of_order(_) | :too_far => true
    :correct | :ambiguous | :ambiguous_and_too_far | :no_side => false
  }
}

pub fn Verdict.is_ambiguous(self) -> Bool { self is :ambiguous | :ambiguous_and_too_far }

pub spec fn Verdict.says_too_far(self) -> Bool { self is :too_far | :ambiguous_and_too_far }

pub table title(verdict: Verdict) -> Str {
  :correct               => "correct"
  :wrong_side            => "wrong side"
  :wrong_block           => "wrong block"
  :out_of_range          => "out of range"
  :out_of_order(_)       => "out of order"
  :too_far               => "too far"
  :ambiguous             => "ambiguous"
  :ambiguous_and_too_far => "ambiguous and too far"
  :no_side               => "no side"
}

// A search of the list for these words finds just those verdicts.
pub proof fn titles_say_too_far(verdict: Verdict) {
  claim title(verdict).contains("too far") == verdict.says_too_far()

  prove title(:too_far).contains("too far") and title(:ambiguous_and_too_far).contains("too far")
}

pub data Finding { placement: Placement, verdict: Verdict }

// Whether a house is near enough, and the range of its very block and side has its number.
pub spec fn is_at_home(street: Street, placement: Placement, number: HouseNumber) -> Bool {
  not placement.is_far
    and placement.position is :sure(spot)
    and spot.block < street.blocks.size
    and spot.side is some(side)
    and street.blocks[spot.block].has_on(side, number)
}

// What each verdict says about the ranges. Only one can be true of a house, apart from its order.
pub spec fn has_grounds(
  street: Street,
  placement: Placement,
  number: HouseNumber,
  verdict: Verdict,
) -> Bool {
  :sure(spot) = placement.position else {
    return verdict == if placement.is_far { :ambiguous_and_too_far } else { :ambiguous }
  }

  if placement.is_far { return verdict == :too_far }
  block = street.blocks.get(spot.block) else return false
  match verdict {
    :correct | :out_of_order(_) => is_at_home(street, placement, number)
    :wrong_side => spot.side is some(side)
      and not block.has_on(side, number)
      and block.has_on(side.opposite(), number)
    :wrong_block => not block.has(number) and any other in street.blocks { other.has(number) }
    :out_of_range => every other in street.blocks { not other.has(number) }
    :no_side => spot.side is none and block.has(number)
    :too_far | :ambiguous | :ambiguous_and_too_far => false
  }
}

// Whether two houses are at home on one side of one block, and the first stands before the second
// although the range runs the other way.
pub spec fn is_wrongly_before(
  street: Street,
  first: (Placement, HouseNumber),
  second: (Placement, HouseNumber),
) -> Bool {
  opaque
  (:sure(a), :sure(b)) = (first.0.position, second.0.position) else return false
  is_at_home(street, first.0, first.1)
    and is_at_home(street, second.0, second.1)
    and a.block == b.block
    and a.side == b.side
    and a.station < b.station
    and street.blocks.get(a.block) is some(block)
    and (if a.side == :left { block.left } else { block.right }) is some(range)
    and if range.from <= range.to { first.1 > second.1 } else { first.1 < second.1 }
}

pub spec fn are_swapped(
  street: Street,
  a: (Placement, HouseNumber),
  b: (Placement, HouseNumber),
) -> Bool {
  is_wrongly_before(street, a, b) or is_wrongly_before(street, b, a)
}

// The stops of the houses whose order is compared on one side of one block.
spec fn stops_on(
  street: Street,
  houses: [House],
  placements: [Placement],
  key: BlockSide,
) -> [Stop] {
  require placements.size == houses.size
  require every placement in placements { has_a_block(street, placement) }

  claim every stop: Stop {
    result.has(stop)
      == any at, house in houses { stop_of(street, placements[at], house.number) == (key, stop) }
  }

  range_list(0, houses.size).flat_map(at => {
    if stop_of(street, placements[at], houses[at].number) is some((own, stop)) and own == key {
      [stop]
    } else {
      []
    }
  })
}

// Whether the house at `at` is to blame for the order of its side.
spec fn is_to_blame(street: Street, houses: [House], placements: [Placement], at: Int) -> Bool {
  opaque
  0 <= at < houses.size == placements.size
    and (every placement in placements { has_a_block(street, placement) })
    and stop_of(street, placements[at], houses[at].number) is some((key, stop))
    and order.is_to_blame(stops_on(street, houses, placements, key), stop)
}

// Whether the verdict says "too far" just if the house is.
pub spec fn fits_distance(street: Street, house: House, radius: Radius?, verdict: Verdict) -> Bool {
  verdict.says_too_far() == placing.is_too_far(street, house.point, radius)
}

// Returns a finding for each house, in the same order.
pub fn check(street: Street, houses: [House], radius: Radius? = none) -> List<Finding> {
  claim result.size == houses.size
  claim every at, finding in result {
    (finding.verdict is :correct | :out_of_order(_))
      == is_at_home(street, finding.placement, houses[at].number)
  }

  claim every at, finding in result {
    has_grounds(street, finding.placement, houses[at].number, finding.verdict)
  }

  // An ambiguous house is never passed, and never held against its street.
  claim every finding in result {
    if finding.placement.position is :ambiguous(_) {
      finding.verdict.is_ambiguous() and not finding.verdict.is_error()
    }
  }

  // Each finding has the place of its own house.
  claim every at, finding in result {
    placing.is_placed(street, houses[at].point, finding.placement)
      and finding.verdict.is_ambiguous()
        == placing.has_conflict(street, houses.map(house => house.point), houses[at].point)
  }

  // A house is called too far just when it is, whatever its number and however many its places.
  claim every at, finding in result { fits_distance(street, houses[at], radius, finding.verdict) }

  // The houses that pass are in order.
  claim every i, a in result {
    every j, b in result {
      if a.verdict == :correct and b.verdict == :correct {
        not is_wrongly_before(
          street,
          (a.placement, houses[i].number),
          (b.placement, houses[j].number),
        )
      }
    }
  }

  // Just those are blamed that clash with a set that's in order and has the most houses.
  claim every at, finding in result {
    (finding.verdict is :out_of_order(_))
      == is_to_blame(street, houses, result.map(each => each.placement), at)
  }

  // One that's called out of order really is, with a house that has the number that's given.
  claim every i, a in result {
    if a.verdict is :out_of_order(number) {
      any j, b in result {
        houses[j].number == number
          and are_swapped(street, (a.placement, houses[i].number), (b.placement, houses[j].number))
      }
    }
  }

  placements = placing.place(street, houses.map(house => house.point), radius)
  findings = check_placed(street, houses, placements)

  // So what's claimed of the placements holds of the findings.
  prove findings.map(finding => finding.placement) == placements
  findings
}

// Like `check`, for a street whose houses have been placed already. Placing is most of the work,
// and doesn't depend on the ranges.
pub fn check_placed(street: Street, houses: [House], placements: [Placement]) -> List<Finding> {
  require placements.size == houses.size
  require placements.all(
    placement => placement.position is not :sure(spot) or spot.block < street.blocks.size
  )

  claim result.size == houses.size
  claim every at, finding in result {
    has_grounds(street, finding.placement, houses[at].number, finding.verdict)
  }

  clashes = order_clashes(street, houses, placements)
  List.filled_by(houses.size, at => Finding {
    placement: placements[at],
    verdict: judge(street, placements[at], houses[at].number, clashes.get(at)),
  })
}

// Like `check`, for a street that had the findings `as_drawn` before it was changed. The houses
// only have to be placed again if a line was redrawn.
pub fn recheck(
  street: Street,
  is_redrawn: Bool,
  houses: [House],
  as_drawn: [Finding],
  radius: Radius?,
) -> List<Finding> {
  if is_redrawn { return check(street, houses, radius) }
  check_placed(street, houses, as_drawn.map(finding => finding.placement))
}

// `clash` is a number that the house is out of order with, if there is one.
fn judge(
  street: Street,
  placement: Placement,
  number: HouseNumber,
  clash: HouseNumber?,
) -> Verdict {
  claim has_grounds(street, placement, number, result)

  :sure(spot) = placement.position else {
    return if placement.is_far { :ambiguous_and_too_far } else { :ambiguous }
  }

  if placement.is_far { return :too_far }
  block = street.blocks[spot.block]
  if not block.has(number) {
    return if street.blocks.any(other => other.has(number)) { :wrong_block } else { :out_of_range }
  }

  side = spot.side else return :no_side
  if not block.has_on(side, number) { return :wrong_side }
  if clash is some(other) { :out_of_order(other) } else { :correct }
}

// Maps the index of each house that's out of order to a number that it clashes with.
fn order_clashes(
  street: Street,
  houses: [House],
  placements: [Placement],
) -> Map<Int, HouseNumber> {
  require placements.size == houses.size
  proved require every placement in placements { has_a_block(street, placement) }

  claim every i in 0..houses.size {
    every j in 0..houses.size {
      if are_swapped(street, (placements[i], houses[i].number), (placements[j], houses[j].number)) {
        result.has(i) or result.has(j)
      }
    }
  }

  claim every at, number in result { has_clash(street, houses, placements, at, number) }
  claim every at in 0..houses.size {
    result.has(at) == is_to_blame(street, houses, placements, at)
  }

  rows = rows_of(street, houses, placements)
  var clashes = Map<Int, HouseNumber>()
  for key, row in rows {
    invariant every done, members in rows { _rest.has(done) or is_blamed(members, clashes) }
    invariant every at, _ in clashes { is_to_blame(street, houses, placements, at) }
    invariant every done, members in rows {
      _rest.has(done) or every member in members {
        if is_to_blame(street, houses, placements, member.0) { clashes.has(member.0) }
      }
    }

    blamed = order.misplaced(row.map(((_, stop)) => stop))
    prove every member in row {
      blamed.has(member.1) == is_to_blame(street, houses, placements, member.0)
    } by {
      row_shows_blame(street, houses, placements, rows, key, row, member)
    }

    spec earlier = clashes
    for done, (at, stop) in row {
      invariant every own: Int {
        if earlier.has(own) { clashes.has(own) }
      }

      invariant every own, _ in clashes { is_to_blame(street, houses, placements, own) }
      invariant every n in 0..done {
        if blamed.has(row[n].1) { clashes.has(row[n].0) }
      }

      if blamed.get(stop) is some(other) {
        proof blame_has_a_clash(street, houses, placements, rows, key, at, stop, other)
        clashes[at] = number_of(other.rank)
      }
    }
  }

  prove every i in 0..houses.size {
    every j in 0..houses.size {
      if are_swapped(street, (placements[i], houses[i].number), (placements[j], houses[j].number)) {
        clashes.has(i) or clashes.has(j)
      }
    }
  } by {
    stops_show_swaps(street, placements[i], houses[i].number, placements[j], houses[j].number)
  }

  clashes
}

// For each side of each block, the index and the stop of each house there.
type Rows = Map<BlockSide, List<(Int, Stop)>>

fn rows_of(street: Street, houses: [House], placements: [Placement]) -> Rows {
  require placements.size == houses.size
  proved require every placement in placements { has_a_block(street, placement) }

  claim are_rows(street, houses, placements, result, houses.size)

  var rows = Rows()
  for at, house in houses {
    invariant are_rows(street, houses, placements, rows, at)

    (key, stop) = stop_of(street, placements[at], house.number) else continue
    rows.get_or_insert(key, []).push((at, stop))
  }

  rows
}

// A house's block and side, and its stop there. Only houses near their own block and side have
// one, so that a misplaced one doesn't get its neighbors blamed.
fn stop_of(street: Street, placement: Placement, number: HouseNumber) -> (BlockSide, Stop)? {
  proved require has_a_block(street, placement)
  claim never panics

  if placement.is_far { return none }
  spot = try placement.spot()
  side = try spot.side
  range = try street.blocks[spot.block].range(side)
  if not range.has(number) { return none }

  ((spot.block, side), Stop { rank: rank_in(range, number), station: spot.station })
}

// Ranks have to rise along the line, so the numbers of a range that falls are negated.
fn rank_in(range: Range, number: HouseNumber) -> Int {
  if range.rises() { number } else { -number }
}

// Undoes `rank_in`. It needs no range, since no house number is negative.
fn number_of(rank: Int) -> HouseNumber { rank.abs() }
