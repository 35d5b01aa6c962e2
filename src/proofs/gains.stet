// The lemmas that tie the counting in gains.stet to its rules.
part of gains

proof fn counts_numbers(set: Set<HouseNumber>, numbers: [HouseNumber]) {
  require every number: HouseNumber { set.has(number) == numbers.has(number) }

  claim set.size == SpecSet.of(numbers).size()

  // The set has no more than the list's numbers.
  pigeonhole(set.keys(), number => number, SpecSet.of(numbers).keys())

  // Nor has it fewer.
  pigeonhole(SpecSet.of(numbers).keys(), number => number, set.keys())
}

pub spec fn Errors.are_those_of(self, houses: [House], findings: [Finding]) -> Bool {
  findings.size == houses.size
    and @on_street.size == error_count(findings)
    and (every number: HouseNumber {
      @on_street.has(number)
        == any at, house in houses { house.number == number and findings[at].verdict.is_error() }
    })
    and every block, errors in @by_block {
      errors.map(error => error.number) == errors_on([block], houses, findings)
    }
}

pub spec fn Errors.has_block(self, at: Int) -> Bool { 0 <= at < @by_block.size }

// What `on_run` returns.
pub spec fn Errors.of_blocks(self, blocks: [Int]) -> [HouseNumber] {
  require every at in blocks { @has_block(at) }

  blocks.flat_map(at => @by_block[at].map(error => error.number))
}

// The errors on some blocks are those of each block, put together.
proof fn errors_add_up(blocks: [Int], houses: [House], findings: [Finding], errors: Errors) {
  require errors.are_those_of(houses, findings)
  require blocks.all_distinct(at => at), every at in blocks { errors.has_block(at) }
  decreases blocks.size

  claim is_permutation(errors_on(blocks, houses, findings), errors.of_blocks(blocks))

  if blocks.last() is some(last) {
    rest = blocks[..blocks.size - 1]
    errors_add_up(rest, houses, findings, errors)
    errors_split(rest, last, houses, findings)
  }
}

proof fn errors_split(blocks: [Int], other: Int, houses: [House], findings: [Finding]) {
  require findings.size == houses.size, not blocks.has(other)
  decreases houses.size

  claim is_permutation(
    errors_on(blocks + [other], houses, findings),
    errors_on(blocks, houses, findings) + errors_on([other], houses, findings),
  )

  if houses.size > 0 {
    errors_split(blocks, other, houses[..houses.size - 1], findings[..houses.size - 1])
  }
}

proof fn same_numbers_count_alike(a: [HouseNumber], b: [HouseNumber]) {
  require is_permutation(a, b)

  claim a.size == b.size and SpecSet.of(a).size() == SpecSet.of(b).size()

  pigeonhole(SpecSet.of(a).keys(), number => number, SpecSet.of(b).keys())
  pigeonhole(SpecSet.of(b).keys(), number => number, SpecSet.of(a).keys())
}

pub proof fn gain_shows_in_findings(
  run: [Int],
  houses: [House],
  as_drawn: [Finding],
  findings: [Finding],
  before: Errors,
  after: Errors,
) {
  require before.are_those_of(houses, as_drawn), after.are_those_of(houses, findings)
  require run.all_distinct(at => at),
    every at in run { before.has_block(at) and after.has_block(at) }

  spec (was, now) = (before.of_blocks(run), after.of_blocks(run))
  claim gains_two(run, houses, as_drawn, findings) == (fall(was, now) >= 2)

  // Both counts are the same by blocks as by addresses, before the repairs and after them.
  errors_add_up(run, houses, as_drawn, before)
  errors_add_up(run, houses, findings, after)
  same_numbers_count_alike(errors_on(run, houses, as_drawn), was)  // Before
  same_numbers_count_alike(errors_on(run, houses, findings), now)  // After
}

pub proof fn street_tally_shows_in_findings(houses: [House], findings: [Finding], errors: Errors) {
  require errors.are_those_of(houses, findings)

  spec wrong = wrong_numbers(houses, findings.map(finding => finding.verdict))
  claim errors.on_street.size == error_count(findings)
  claim SpecSet.of(errors.on_street).size() == wrong.size()

  pigeonhole(SpecSet.of(errors.on_street).keys(), number => number, wrong.keys())
  pigeonhole(wrong.keys(), number => number, SpecSet.of(errors.on_street).keys())
}
