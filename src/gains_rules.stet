// What it is to gain two, in terms of the findings alone. Claims check the counting in gains.stet
// against this, so it uses none of that code.
part of gains

pub spec fn fall(was: [HouseNumber], now: [HouseNumber]) -> Int {
  min(was.size - now.size, SpecSet.of(was).size() - SpecSet.of(now).size())
}

pub spec fn error_count(findings: [Finding]) -> Int {
  findings.count(finding => finding.verdict.is_error())
}

// The numbers of the houses that have an error. The units of one building share a number, and so
// count as one house.
pub spec fn wrong_numbers(houses: [House], judged: [Verdict]) -> SpecSet<HouseNumber> {
  require judged.size == houses.size

  claim every number: HouseNumber {
    result.has(number)
      == any at, house in houses { house.number == number and judged[at].is_error() }
  }

  wrong = range_list(0, houses.size).filter(at => judged[at].is_error())
  SpecSet.of(wrong.map(at => houses[at].number))
}

// The house number of each address that stands on one of the blocks and has an error.
pub spec fn errors_on(blocks: [Int], houses: [House], findings: [Finding]) -> [HouseNumber] {
  require findings.size == houses.size

  last = houses.size - 1
  if last < 0 { return [] }
  rest = errors_on(blocks, houses[..last], findings[..last])
  is_here = findings[last].placement.spot() is some(spot) and blocks.has(spot.block)
  if is_here and findings[last].verdict.is_error() { rest + [houses[last].number] } else { rest }
}

// Whether the addresses on the run are left with two fewer errors, at two fewer houses.
pub spec fn gains_two(
  run: [Int],
  houses: [House],
  as_drawn: [Finding],
  findings: [Finding],
) -> Bool {
  opaque
  if not (houses.size == as_drawn.size == findings.size) { return false }

  (before, after) = (errors_on(run, houses, as_drawn), errors_on(run, houses, findings))
  after.size + 2 <= before.size and SpecSet.of(after).size() + 2 <= SpecSet.of(before).size()
}
