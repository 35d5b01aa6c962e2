// Recognizes a street whose lines were drawn backward.
//
// Nothing is inferred from symmetry: the lines really are reversed and the houses checked again, so
// what's promised is what the next run will find.
import ./streets { HouseNumber, Street }
import ./verdicts { Finding, House, Verdict }

// One misplaced house is more likely a mistake in that house than in its street.
const least_gain = 2

// The indexes of the blocks to reverse, and each house's finding once that's done.
pub data Reversal { blocks: Set<Int>, findings: List<Finding> }

pub data Review { as_drawn: List<Finding>, reversal: Reversal? }

pub fn error_count(findings: [Finding]) -> Int {
  findings.count(finding => finding.verdict.is_error())
}

// The numbers of the houses that have an error. The units of one building share a number, and so
// count as one house.
pub spec fn wrong_numbers(houses: [House], judged: [Verdict]) -> SpecSet<HouseNumber> {
  require judged.size == houses.size

  wrong = range_list(0, houses.size).filter(at => judged[at].is_error())
  SpecSet.of(wrong.map(at => houses[at].number))
}

pub fn review(street: Street, houses: [House]) -> Review {
  claim result.as_drawn == verdicts.check(street, houses)
  claim if result.reversal is some(reversal) {
    reversal.findings == verdicts.check(street.with_reversed(reversal.blocks), houses)
      and error_count(reversal.findings) + 2 <= error_count(result.as_drawn)
  }

  claim if result.reversal is some(reversal) {
    wrong_numbers(houses, reversal.findings.map(finding => finding.verdict)).size() + 2
      <= wrong_numbers(houses, result.as_drawn.map(finding => finding.verdict)).size()
  }

  claim if result.reversal is some(reversal) {
    reversal.blocks.size > 0 and every at in reversal.blocks { 0 <= at < street.blocks.size }
  }

  as_drawn = verdicts.check(street, houses)
  if error_count(as_drawn) < least_gain { return Review { as_drawn, reversal: none } }

  blocks = better_reversed(street, houses, as_drawn)
  if blocks.is_empty() { return Review { as_drawn, reversal: none } }

  findings = verdicts.check(street.with_reversed(blocks), houses)
  is_worthwhile = error_count(as_drawn) - error_count(findings) >= least_gain
  Review { as_drawn, reversal: if is_worthwhile { Reversal { blocks, findings } } else { none } }
}

// The blocks that have fewer errors when reversed. A block's direction only affects the houses that
// stand on it, so one trial with every block reversed settles each of them.
fn better_reversed(street: Street, houses: [House], as_drawn: [Finding]) -> Set<Int> {
  claim every at in result { 0 <= at < street.blocks.size }

  indexes = List.filled_by(street.blocks.size, at => Int(at))
  before = errors_by_block(street, as_drawn)
  after = errors_by_block(street, verdicts.check(street.with_reversed(Set.of(indexes)), houses))
  Set.of(indexes.filter(at => after[at] < before[at]))
}

fn errors_by_block(street: Street, findings: [Finding]) -> List<Int> {
  var counts = List.filled(street.blocks.size, 0)
  for finding in findings {
    if finding.verdict.is_error() and finding.placement is :sure(spot) { counts[spot.block] += 1 }
  }

  counts
}
