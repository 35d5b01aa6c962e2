// The lemmas behind the claims on runs and on numbers in advice.stet.
part of advice

spec fn are_errors_by_block(houses: [House], findings: [Finding], errors: ErrorsByBlock) -> Bool {
  findings.size == houses.size
    and every block, numbers in errors { numbers == errors_on([block], houses, findings) }
}

// The errors on some blocks are those of each block, put together.
proof fn errors_add_up(blocks: [Int], houses: [House], findings: [Finding], errors: ErrorsByBlock) {
  require are_errors_by_block(houses, findings, errors)
  require blocks.all_distinct(at => at), every at in blocks { 0 <= at < errors.size }
  decreases blocks.size

  spec (whole, parts) = (errors_on(blocks, houses, findings), blocks.flat_map(at => errors[at]))
  claim is_permutation(whole, parts)

  if blocks.last() is some(last) {
    rest = blocks[..blocks.size - 1]
    errors_add_up(rest, houses, findings, errors)
    errors_split(rest, last, houses, findings)
  }
}

proof fn errors_split(blocks: [Int], other: Int, houses: [House], findings: [Finding]) {
  require findings.size == houses.size, not blocks.has(other)
  decreases houses.size

  claim is_permutation(
    errors_on(blocks + [other], houses, findings),
    errors_on(blocks, houses, findings) + errors_on([other], houses, findings),
  )

  if houses.size > 0 {
    errors_split(blocks, other, houses[..houses.size - 1], findings[..houses.size - 1])
  }
}

proof fn same_numbers_count_alike(a: [HouseNumber], b: [HouseNumber]) {
  require is_permutation(a, b)

  claim a.size == b.size and SpecSet.of(a).size() == SpecSet.of(b).size()

  pigeonhole(SpecSet.of(a).keys(), number => number, SpecSet.of(b).keys())
  pigeonhole(SpecSet.of(b).keys(), number => number, SpecSet.of(a).keys())
}

proof fn gain_shows_in_findings(
  run: [Int],
  houses: [House],
  as_drawn: [Finding],
  findings: [Finding],
  before: ErrorsByBlock,
  after: ErrorsByBlock,
) {
  require are_errors_by_block(houses, as_drawn, before),
    are_errors_by_block(houses, findings, after)
  require run.all_distinct(at => at), every at in run { 0 <= at < before.size == after.size }

  spec (was, now) = (run.flat_map(at => before[at]), run.flat_map(at => after[at]))
  claim gains_two(run, houses, as_drawn, findings) == (fall(was, now) >= 2)

  // Both counts are the same by blocks as by addresses, before the repairs and after them.
  errors_add_up(run, houses, as_drawn, before)
  errors_add_up(run, houses, findings, after)
  same_numbers_count_alike(errors_on(run, houses, as_drawn), was)  // Before
  same_numbers_count_alike(errors_on(run, houses, findings), now)  // After
}

// Leaving out whole runs changes none of the others.
proof fn chosen_runs_help(
  street: Street,
  houses: [House],
  as_drawn: [Finding],
  plan: Plan,
  tried: [Flip?],
  runs: [List<Int>],
) {
  require plan.repairs.size == tried.size
  require every run in runs {
    is_run_of_flips(street, tried, run) and gains_two(run, houses, as_drawn, plan.findings)
  }

  require every at, repair in plan.repairs {
    repair.flip == if any run in runs { run.has(at) } { tried[at] } else { none }
  }

  claim plan.helps_each_run(street, houses, as_drawn)
}

// `turned` is the street after its flips, and `mended` is that after its extensions.
proof fn extensions_keep_numbers(
  street: Street,
  turned: Street,
  mended: Street,
  found: Extensions,
) {
  require street.blocks.size == turned.blocks.size == mended.blocks.size
  require every at, block in street.blocks {
    every number: HouseNumber {
      turned.blocks[at].ranges_with(number) == block.ranges_with(number)
    }
  }

  require every key: BlockSide {
    mended.range_on(key) == (found.get(key) else turned.range_on(key))
  }

  require extensions.are_safe(turned, found)

  claim mended.keeps_numbers_of(street)

  prove every number: HouseNumber { turned.has_number(number) == street.has_number(number) }

  prove every number: HouseNumber {
    every key: BlockSide {
      if turned.has_number(number) {
        mended.has_on(key, number) == turned.has_on(key, number)
      } else {
        not turned.has_on(key, number)
      }
    }
  }

  prove every number: HouseNumber {
    every at, block in turned.blocks {
      if turned.has_number(number) {
        mended.blocks[at].ranges_with(number) == block.ranges_with(number)
      }
    }
  } by {
    if turned.has_number(number) {
      prove mended.has_on((at, :left), number) == turned.has_on((at, :left), number)
      prove mended.has_on((at, :right), number) == turned.has_on((at, :right), number)
    }
  }
}
