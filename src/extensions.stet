// Finds the ranges that stop short of their houses.
//
// Whether an address on a side is an error depends on that side's range alone. So one trial with
// many ranges changed settles each of them, as if it were tried separately.
part proofs/extensions

import ./gains { Errors, least_gain }
import ./geometry { Radius }
import ./repairs { Extensions, Flip, combined, repaired }
import ./sides { Side }
import ./streets { BlockSide, HouseNumber, Range, Street }
import ./verdicts { Finding, House }

// Whether `range` is the original made longer, with the same parity and direction, and has gained
// no number that the street has.
pub spec fn grows_freely(street: Street, original: Range, range: Range) -> Bool {
  original.from % 2 == original.to % 2 == range.from % 2 == range.to % 2
    and range.low() <= original.low()
    and range.high() >= original.high()
    and range.rises() == original.rises()
    and every number: HouseNumber {
      if range.has(number) and street.has_number(number) { original.has(number) }
    }
}

pub spec fn is_stretch(street: Street, key: BlockSide, range: Range) -> Bool {
  opaque
  street.range_on(key) is some(original) and grows_freely(street, original, range)
}

// Whether each is a stretch, and no two add the same number.
pub spec fn are_safe(street: Street, extensions: Extensions) -> Bool {
  every key, range in extensions {
    is_stretch(street, key, range) and is_uncontested(street, extensions, key, range)
  }
}

pub spec fn is_uncontested(
  street: Street,
  extensions: Extensions,
  key: BlockSide,
  range: Range,
) -> Bool {
  every other, rival in extensions {
    every number: HouseNumber {
      if other != key and range.has(number) and rival.has(number) { street.has_on(key, number) }
    }
  }
}

// The extensions to make on the street that's left by the flips. `as_drawn` has its findings before
// them.
pub fn after_flips(
  street: Street,
  flips: [Flip?],
  houses: [House],
  as_drawn: [Finding],
  radius: Radius?,
) -> Extensions {
  claim every mended: Street {
    if repairs.is_repaired(mended, street, combined(flips, result)) {
      mended.keeps_numbers_of(street)
    }
  }

  trial = repaired(street, combined(flips, Extensions()))
  findings = verdicts.recheck(trial, flips.has(:reverse_line), houses, as_drawn, radius)
  found = find(trial, houses, findings)
  prove every mended: Street {
    if repairs.is_repaired(mended, street, combined(flips, found)) {
      mended.keeps_numbers_of(street)
    }
  } by {
    if repairs.is_repaired(mended, street, combined(flips, found)) {
      extensions_keep_numbers(street, trial, mended, found)
    }
  }

  found
}

// `findings` are those of the street as it's given.
fn find(street: Street, houses: [House], findings: [Finding]) -> Extensions {
  claim are_safe(street, result)

  before = Errors(street, houses, findings)
  widest = stretches(street, before)
  if widest.is_empty() { return widest }

  var proposed = fitted(street, widest, houses, check_with(street, widest, houses, findings))
  outcome = check_with(street, proposed, houses, findings)
  after = Errors(street, houses, outcome)
  harmed = harmed_sides(findings, outcome)
  proposed.retain((key, _) => {
    not harmed.has(key) and gains.is_enough(before.on_side(key), after.on_side(key))
  })

  uncontested(street, proposed)
}

// The widest that each range could be, on the sides that have enough errors to gain from it.
fn stretches(street: Street, errors: Errors) -> Extensions {
  claim every key, range in result { is_stretch(street, key, range) }

  var widest = Extensions()
  for at, block in street.blocks {
    if not errors.any_on_block(at) { continue }

    for side in Side.all {
      range = block.range(side) else continue
      if errors.on_side((at, side)).size >= least_gain and not range.is_mixed() {
        widest[(at, side)] = stretched(street, range)
      }
    }
  }

  widest
}

// Whether the houses that are correct on a side are in the range that's given for it, if any is.
spec fn are_within(ranges: Extensions, houses: [House], findings: [Finding]) -> Bool {
  findings.size == houses.size and every at, finding in findings {
    if finding.verdict == :correct
        and side_of(finding) is some(key)
        and ranges.get(key) is some(range) {
      range.has(houses[at].number)
    }
  }
}

fn check_with(
  street: Street,
  ranges: Extensions,
  houses: [House],
  findings: [Finding],
) -> List<Finding> {
  claim are_within(ranges, houses, result)

  trial = repaired(street, combined(List.filled(street.blocks.size, none), ranges))
  verdicts.check_placed(trial, houses, findings.map(finding => finding.placement))
}

// The side where an address stands, if it has just one.
fn side_of(finding: Finding) -> BlockSide? {
  spot = try finding.placement.spot()
  (spot.block, try spot.side)
}

// The sides where a correct address becomes an error.
fn harmed_sides(before: [Finding], after: [Finding]) -> Set<BlockSide> {
  var harmed = Set<BlockSide>()
  for at, finding in before {
    if finding.verdict == :correct
        and after[at].verdict.is_error()
        and side_of(finding) is some(key) {
      harmed.add(key)
    }
  }

  harmed
}

// The range, as far as it can go both ways without gaining a number that another has.
fn stretched(street: Street, range: Range) -> Range {
  require not range.is_mixed()

  claim grows_freely(street, range, result)

  parity = range.from % 2
  var low = parity, high = Int.max_value() - 1 + parity
  others = street.ranges()
  for done, other in others {
    invariant every number: HouseNumber {
      if low <= number <= high
          and number % 2 == parity
          and any n in 0..done { others[n].has(number) } {
        range.has(number)
      }
    }

    invariant low % 2 == high % 2 == parity and 0 <= low <= range.low() and high >= range.high()

    if not other.is_mixed() and other.from % 2 != parity { continue }

    // The lowest and the highest of its numbers with the same parity.
    first = other.low() + (other.low() - parity).floor_mod(2)
    last = other.high() - (other.high() - parity).floor_mod(2)
    if first < range.low() { low = max(low, min(last, range.low() - 2) + 2) }
    if last > range.high() { high = min(high, max(first, range.high() + 2) - 2) }
  }

  range.holding(low).holding(high)
}

// For each side that was stretched, the smallest range that holds its old one and each number that
// was then correct there.
fn fitted(street: Street, widest: Extensions, houses: [House], trial: [Finding]) -> Extensions {
  proved require are_within(widest, houses, trial)
  proved require every key, range in widest { is_stretch(street, key, range) }
  claim every key, range in result { is_stretch(street, key, range) }

  var ranges = Extensions()
  for at, finding in trial {
    key = side_of(finding) else continue
    if finding.verdict != :correct or not widest.has(key) { continue }
    range = ranges.get(key) else street.range_on(key) else panic("it was stretched")
    ranges[key] = range.holding(houses[at].number)
  }

  ranges
}

// Leaves out each extension that would add a number that another would add too. Neither adds one
// that the other had, so that's a number that both would have and this one hadn't.
fn uncontested(street: Street, proposed: Extensions) -> Extensions {
  proved require every key, range in proposed { is_stretch(street, key, range) }
  claim are_safe(street, result)

  var kept = Extensions()
  for key, range in proposed {
    invariant every own, made in kept {
      proposed.get(own) == made and is_uncontested(street, proposed, own, made)
    }

    original = street.range_on(key) else panic("it was stretched")
    is_contested = proposed.any((other, rival) => {
      (low, high) = (max(range.low(), rival.low()), min(range.high(), rival.high()))
      other != key
        and rival.from % 2 == range.from % 2
        and low <= high
        and (low < original.low() or high > original.high())
    })

    prove is_contested or is_uncontested(street, proposed, key, range)
    if not is_contested { kept[key] = range }
  }

  kept
}
