// Compares where each house stands with where its number says that it should.
import ./geometry { Point }
import ./order { Stop }
import ./placing { Placement }
import ./sides { Side }
import ./streets { HouseNumber, Street }

pub data House { number: HouseNumber, point: Point }

pub type Verdict =
  | correct
  | wrong_side                 // Its block has its number, but on the other side.
  | wrong_block                // Only another block has its number.
  | out_of_range               // No block has its number.
  | out_of_order(HouseNumber)  // It and that number stand in the wrong order.
  | ambiguous
  | no_side  // It's in its block, but on the line or straight past a dead end.

pub fn Verdict.is_error(self) -> Bool {
  claim result == (self is not :correct | :ambiguous | :no_side)

  match self {
    :wrong_side | :wrong_block | :out_of_range | :out_of_order(_) => true
    :correct | :ambiguous | :no_side => false
  }
}

pub table title(verdict: Verdict) -> Str {
  :correct         => "correct"
  :wrong_side      => "wrong side"
  :wrong_block     => "wrong block"
  :out_of_range    => "out of range"
  :out_of_order(_) => "out of order"
  :ambiguous       => "ambiguous"
  :no_side         => "no side"
}

pub data Finding { placement: Placement, verdict: Verdict }

// Whether the range of the very block and side where a house stands has its number.
pub spec fn is_at_home(street: Street, placement: Placement, number: HouseNumber) -> Bool {
  placement is :sure(spot)
    and spot.block < street.blocks.size
    and spot.side is some(side)
    and street.blocks[spot.block].has_on(side, number)
}

// What each verdict says about the ranges. Only one can be true of a house, apart from its order.
pub spec fn has_grounds(
  street: Street,
  placement: Placement,
  number: HouseNumber,
  verdict: Verdict,
) -> Bool {
  :sure(spot) = placement else return verdict == :ambiguous
  block = street.blocks.get(spot.block) else return false
  match verdict {
    :correct | :out_of_order(_) => is_at_home(street, placement, number)
    :wrong_side => spot.side is some(side)
      and not block.has_on(side, number)
      and block.has_on(side.opposite(), number)
    :wrong_block => not block.has(number) and any other in street.blocks { other.has(number) }
    :out_of_range => every other in street.blocks { not other.has(number) }
    :no_side => spot.side is none and block.has(number)
    :ambiguous => false
  }
}

// Returns a finding for each house, in the same order.
pub fn check(street: Street, houses: [House]) -> List<Finding> {
  claim result.size == houses.size
  claim every at, finding in result {
    (finding.verdict is :correct | :out_of_order(_))
      == is_at_home(street, finding.placement, houses[at].number)
  }

  claim every at, finding in result {
    has_grounds(street, finding.placement, houses[at].number, finding.verdict)
  }

  // An ambiguous house is never passed, and never held against its street.
  claim every finding in result {
    if finding.placement is :ambiguous(_) {
      finding.verdict == :ambiguous and not finding.verdict.is_error()
    }
  }

  placements = placing.place(street, houses.map(house => house.point))
  clashes = order_clashes(street, houses, placements)
  List.filled_by(houses.size, at => Finding {
    placement: placements[at],
    verdict: judge(street, placements[at], houses[at].number, clashes.get(at)),
  })
}

// `clash` is a number that the house is out of order with, if there is one.
fn judge(
  street: Street,
  placement: Placement,
  number: HouseNumber,
  clash: HouseNumber?,
) -> Verdict {
  claim has_grounds(street, placement, number, result)

  :sure(spot) = placement else return :ambiguous
  block = street.blocks[spot.block]
  if not block.has(number) {
    return if street.blocks.any(other => other.has(number)) { :wrong_block } else { :out_of_range }
  }

  side = spot.side else return :no_side
  if not block.has_on(side, number) { return :wrong_side }
  if clash is some(other) { :out_of_order(other) } else { :correct }
}

// Maps the index of each house that's out of order to a number that it clashes with. Only houses on
// their own block and side are compared, so that a misplaced one doesn't get its neighbors blamed.
fn order_clashes(
  street: Street,
  houses: [House],
  placements: [Placement],
) -> Map<Int, HouseNumber> {
  var rows = Map<(Size, Side), List<(Int, Stop)>>()
  for at, house in houses {
    :sure(spot) = placements[at] else continue
    side = spot.side else continue
    range = street.blocks[spot.block].range(side) else continue
    if not range.has(house.number) { continue }

    rank = if range.from <= range.to { house.number } else { -house.number }
    rows.get_or_insert((spot.block, side), []).push((at, Stop { rank, station: spot.station }))
  }

  var clashes = Map<Int, HouseNumber>()
  for _, row in rows {
    blamed = order.misplaced(row.map(((_, stop)) => stop))
    for (at, stop) in row {
      if blamed.get(stop) is some(other) { clashes[at] = other.rank.abs() }
    }
  }

  clashes
}
