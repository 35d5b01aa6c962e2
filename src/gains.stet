// What a repair has to gain, and how that's counted. It's counted in the same way for a side, a
// block, a run and a whole street.
part gains_rules, proofs/gains

import ./sides { Side }
import ./streets { BlockSide, HouseNumber, Street }
import ./verdicts { Finding, House, Verdict }

// One misplaced house is more likely a mistake in that house than in its street.
pub const least_gain = 2

// How bad some errors are. Houses count first, and the units of one building are one house.
pub data Tally { houses: Int, errors: Int }

pub Tally is Ordered

// `errors` has the house number of every address with an error, as do the lists below.
pub fn tally(errors: [HouseNumber]) -> Tally {
  claim result.houses == SpecSet.of(errors).size() and result.errors == errors.size

  proof counts_numbers(Set.of(errors), errors)
  Tally { houses: Set.of(errors).size, errors: errors.size }
}

// How many fewer errors there are, or how many fewer houses with one, whichever is less.
pub fn between(was: [HouseNumber], now: [HouseNumber]) -> Int {
  claim result == fall(was, now)

  (before, after) = (tally(was), tally(now))
  min(before.errors - after.errors, before.houses - after.houses)
}

// The rule that a repair has to gain two.
pub fn is_enough(was: [HouseNumber], now: [HouseNumber]) -> Bool {
  claim result == (fall(was, now) >= 2)

  between(was, now) >= least_gain
}

data Error { number: HouseNumber, side: Side? }

// The errors of one street, by where their addresses stand.
pub type Errors { pub readonly on_street: List<HouseNumber>, by_block: List<List<Error>> }

pub fn Errors.new(street: Street, houses: [House], findings: [Finding]) -> Errors {
  require findings.size == houses.size

  claim result.are_those_of(houses, findings)
  claim every at in 0..street.blocks.size { result.has_block(at) }

  var on_street = List<HouseNumber>(), by_block = List.filled(street.blocks.size, List<Error>())
  for at, finding in findings {
    if not finding.verdict.is_error() { continue }

    number = houses[at].number
    on_street.push(number)
    if finding.placement.spot() is some(spot) {
      by_block[spot.block].push(Error { number, side: spot.side })
    }
  }

  Errors { on_street, by_block }
}

pub fn Errors.any_on_block(self, at: Int) -> Bool { not @by_block[at].is_empty() }

pub fn Errors.on_block(self, at: Int) -> List<HouseNumber> {
  @by_block[at].map(error => error.number)
}

pub fn Errors.on_run(self, run: [Int]) -> List<HouseNumber> {
  require run.all(at => 0 <= at < @by_block.size)

  claim result == @of_blocks(run)

  run.flat_map(at => @on_block(at))
}

pub fn Errors.on_side(self, key: BlockSide) -> List<HouseNumber> {
  @by_block[key.0].filter_map(error => if error.side == key.1 { error.number } else { none })
}
