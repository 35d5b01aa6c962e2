// Finds the ranges that stop short of their houses.
//
// Whether an address on a side is an error depends on that side's range alone. So one trial with
// many ranges changed settles each of them, as if it were tried separately.
import ./gains { least_gain }
import ./repairs { Extensions, repaired }
import ./sides { Side }
import ./streets { BlockSide, HouseNumber, Range, Street }
import ./verdicts { Finding, House }

// `findings` are those of the street as it's given.
pub fn find(street: Street, houses: [House], findings: [Finding]) -> Extensions {
  before = errors_by_side(houses, findings)
  var widest = Extensions()
  for key, errors in before {
    range = street.range_on(key) else continue
    if errors.size >= least_gain and not range.is_mixed() { widest[key] = stretched(street, range) }
  }

  if widest.is_empty() { return widest }

  var proposed = fitted(street, widest, houses, check_with(street, widest, houses, findings))
  outcome = check_with(street, proposed, houses, findings)
  after = errors_by_side(houses, outcome)
  harmed = harmed_sides(findings, outcome)
  proposed.retain((key, _) => {
    not harmed.has(key) and gains.between(before[key], after.get(key) else []) >= least_gain
  })

  uncontested(street, proposed)
}

fn check_with(
  street: Street,
  ranges: Extensions,
  houses: [House],
  findings: [Finding],
) -> List<Finding> {
  trial = repaired(street, repairs.combined(List.filled(street.blocks.size, none), ranges))
  verdicts.check_placed(trial, houses, findings.map(finding => finding.placement))
}

// The side where an address stands, if it has just one.
fn side_of(finding: Finding) -> BlockSide? {
  :sure(spot) = finding.placement else return none
  (spot.block, try spot.side)
}

// For each side with an error, the house number of each address there that has one.
fn errors_by_side(houses: [House], findings: [Finding]) -> Map<BlockSide, List<HouseNumber>> {
  var numbers = Map<BlockSide, List<HouseNumber>>()
  for at, finding in findings {
    if finding.verdict.is_error() and side_of(finding) is some(key) {
      numbers.get_or_insert(key, []).push(houses[at].number)
    }
  }

  numbers
}

// The sides where a correct address becomes an error.
fn harmed_sides(before: [Finding], after: [Finding]) -> Set<BlockSide> {
  var harmed = Set<BlockSide>()
  for at, finding in before {
    if finding.verdict == :correct
        and after[at].verdict.is_error()
        and side_of(finding) is some(key) {
      harmed.add(key)
    }
  }

  harmed
}

// The range, as far as it can go both ways without gaining a number that another has.
fn stretched(street: Street, range: Range) -> Range {
  require not range.is_mixed()

  parity = range.from % 2
  var low = parity, high = Int.max_value() - 1 + parity
  for block in street.blocks {
    for side in Side.all {
      other = block.range(side) else continue
      if not other.is_mixed() and other.from % 2 != parity { continue }

      // The lowest and the highest of its numbers with the same parity.
      first = other.low() + (other.low() - parity).floor_mod(2)
      last = other.high() - (other.high() - parity).floor_mod(2)
      if first < range.low() { low = max(low, min(last, range.low() - 2) + 2) }
      if last > range.high() { high = min(high, max(first, range.high() + 2) - 2) }
    }
  }

  range.holding(low).holding(high)
}

// For each side that was stretched, the smallest range that holds its old one and each number that
// was then correct there.
fn fitted(street: Street, widest: Extensions, houses: [House], trial: [Finding]) -> Extensions {
  var ranges = Extensions()
  for at, finding in trial {
    key = side_of(finding) else continue
    if finding.verdict != :correct or not widest.has(key) { continue }
    range = ranges.get(key) else street.range_on(key) else panic("it was stretched")
    ranges[key] = range.holding(houses[at].number)
  }

  ranges
}

// Leaves out each extension that would add a number that another would add too. Neither adds one
// that the other had, so that's a number that both would have and this one hadn't.
fn uncontested(street: Street, proposed: Extensions) -> Extensions {
  var kept = Extensions()
  for key, range in proposed {
    original = street.range_on(key) else panic("it was stretched")
    is_contested = proposed.any((other, rival) => {
      (low, high) = (max(range.low(), rival.low()), min(range.high(), rival.high()))
      other != key
        and rival.from % 2 == range.from % 2
        and low <= high
        and (low < original.low() or high > original.high())
    })

    if not is_contested { kept[key] = range }
  }

  kept
}
