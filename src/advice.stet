// Recognizes a street whose lines were drawn backward.
//
// Nothing is inferred from symmetry: the lines really are reversed and the houses checked again, so
// what's promised is what the next run will find.
part proofs/advice

import ./joins
import ./repairs { Flip, Repair, repaired }
import ./streets { HouseNumber, Street }
import ./verdicts { Finding, House, Verdict }

// One misplaced house is more likely a mistake in that house than in its street.
const least_gain = 2

// A repair for each block, and each house's finding once they're made.
pub data Plan { repairs: List<Repair>, findings: List<Finding> }

pub data Review { as_drawn: List<Finding>, plan: Plan? }

pub fn error_count(findings: [Finding]) -> Int {
  findings.count(finding => finding.verdict.is_error())
}

// The numbers of the houses that have an error. The units of one building share a number, and so
// count as one house.
pub spec fn wrong_numbers(houses: [House], judged: [Verdict]) -> SpecSet<HouseNumber> {
  require judged.size == houses.size

  claim every number: HouseNumber {
    result.has(number)
      == any at, house in houses { house.number == number and judged[at].is_error() }
  }

  wrong = range_list(0, houses.size).filter(at => judged[at].is_error())
  SpecSet.of(wrong.map(at => houses[at].number))
}

fn wrong_house_count(houses: [House], findings: [Finding]) -> Int {
  require findings.size == houses.size

  spec wrong = wrong_numbers(houses, findings.map(finding => finding.verdict))
  claim result == wrong.size()

  var numbers = Set<HouseNumber>()
  for at, house in houses {
    invariant every number: HouseNumber {
      numbers.has(number) == any done in 0..at {
        houses[done].number == number and findings[done].verdict.is_error()
      }
    }

    if findings[at].verdict.is_error() { numbers.add(house.number) }
  }

  proof pigeonhole(numbers.keys(), number => number, wrong.keys())
  proof pigeonhole(wrong.keys(), number => number, numbers.keys())
  numbers.size
}

// The house number of each address that stands on one of the blocks and has an error.
pub spec fn errors_on(blocks: [Int], houses: [House], findings: [Finding]) -> [HouseNumber] {
  require findings.size == houses.size

  last = houses.size - 1
  if last < 0 { return [] }
  rest = errors_on(blocks, houses[..last], findings[..last])
  is_here = findings[last].placement is :sure(spot) and blocks.has(spot.block)
  if is_here and findings[last].verdict.is_error() { rest + [houses[last].number] } else { rest }
}

// Whether the addresses on the run are left with two fewer errors, at two fewer houses.
pub spec fn gains_two(
  run: [Int],
  houses: [House],
  as_drawn: [Finding],
  findings: [Finding],
) -> Bool {
  opaque
  if not (houses.size == as_drawn.size == findings.size) { return false }

  (before, after) = (errors_on(run, houses, as_drawn), errors_on(run, houses, findings))
  after.size + 2 <= before.size and SpecSet.of(after).size() + 2 <= SpecSet.of(before).size()
}

// Whether these blocks take the same flip, are all linked by joins, and are joined to no other that
// takes it.
pub spec fn is_run_of_flips(street: Street, flips: [Flip?], run: [Int]) -> Bool {
  (every at in run {
    0 <= at < flips.size and flips[at] is not none and every other in 0..flips.size {
      (if run.has(other) { flips[at] == flips[other] })
        and if flips[at] == flips[other] and street.joins(at, other) { run.has(other) }
    }
  })
    and every later in 1..run.size {
      any earlier in 0..later { street.joins(run[earlier], run[later]) }
    }
}

// Whether each block to flip is in a run that gains two by itself.
pub spec fn Plan.helps_each_run(
  self,
  street: Street,
  houses: [House],
  as_drawn: [Finding],
) -> Bool {
  opaque
  every at, repair in @repairs {
    repair.flip is none or any run: List<Int> {
      run.has(at)
        and is_run_of_flips(street, @repairs.map(each => each.flip), run)
        and gains_two(run, houses, as_drawn, @findings)
    }
  }
}

pub fn review(street: Street, houses: [House]) -> Review {
  claim result.as_drawn == verdicts.check(street, houses)
  claim if result.plan is some(plan) {
    plan.repairs.size == street.blocks.size
      and plan.findings == verdicts.check(repaired(street, plan.repairs), houses)
      and error_count(plan.findings) + 2 <= error_count(result.as_drawn)
  }

  claim if result.plan is some(plan) {
    wrong_numbers(houses, plan.findings.map(finding => finding.verdict)).size() + 2
      <= wrong_numbers(houses, result.as_drawn.map(finding => finding.verdict)).size()
  }

  claim if result.plan is some(plan) { plan.repairs.any(repair => not repair.is_empty()) }
  claim if result.plan is some(plan) { plan.helps_each_run(street, houses, result.as_drawn) }

  as_drawn = verdicts.check(street, houses)
  if error_count(as_drawn) < least_gain { return Review { as_drawn, plan: none } }

  before = errors_by_block(street, houses, as_drawn)
  runs = backward_runs(street, houses, before)
  if runs.is_empty() { return Review { as_drawn, plan: none } }

  chosen = Set.of(runs.flat_map(run => run))
  repairs = List.filled_by(street.blocks.size, at => Repair {
    flip: if chosen.has(at) { :reverse_line } else { none },
  })

  findings = verdicts.check(repaired(street, repairs), houses)

  // The runs were chosen by a trial, so each has to show its gain again in what will be listed.
  after = errors_by_block(street, houses, findings)
  is_worthwhile = error_count(as_drawn) - error_count(findings) >= least_gain
    and wrong_house_count(houses, as_drawn) - wrong_house_count(houses, findings) >= least_gain
    and runs.all(run => gain(run, before, after) >= least_gain)
  proof runs_stay_runs(street, runs, chosen)
  prove every run in runs {
    if is_worthwhile { gains_two(run, houses, as_drawn, findings) }
  } by {
    gain_shows_in_findings(run, houses, as_drawn, findings, before, after)
  }

  Review { as_drawn, plan: if is_worthwhile { Plan { repairs, findings } } else { none } }
}

// The runs that gain enough when reversed, among the blocks that each gain something. A block's
// direction only affects the houses that stand on it, so one trial with every block reversed
// settles each of them.
fn backward_runs(street: Street, houses: [House], before: ErrorsByBlock) -> List<List<Int>> {
  claim every run in result {
    run.size > 0 and run.all_distinct(at => at) and run.all(at => 0 <= at < street.blocks.size)
  }

  claim any chosen: Set<Int> {
    every run in result { street.is_run(chosen, run) }
  }

  indexes = List.filled_by(street.blocks.size, at => Int(at))
  everywhere = List.filled(street.blocks.size, Repair { flip: :reverse_line })
  trial = verdicts.check(repaired(street, everywhere), houses)
  after = errors_by_block(street, houses, trial)
  helped = Set.of(indexes.filter(at => gain([at], before, after) > 0))
  joins.runs_of(street, helped).filter(run => gain(run, before, after) >= least_gain)
}

// How many fewer errors some blocks have, or how many fewer houses with one, whichever is less.
fn gain(blocks: [Int], before: ErrorsByBlock, after: ErrorsByBlock) -> Int {
  require blocks.all(at => 0 <= at < before.size and at < after.size)
  claim result == fall(blocks.flat_map(at => before[at]), blocks.flat_map(at => after[at]))

  (was, now) = (blocks.flat_map(at => before[at]), blocks.flat_map(at => after[at]))
  proof counts_numbers(Set.of(was), was)
  proof counts_numbers(Set.of(now), now)
  min(was.size - now.size, Set.of(was).size - Set.of(now).size)
}

// For each block, the house number of each address there that has an error.
type ErrorsByBlock = List<List<HouseNumber>>

fn errors_by_block(street: Street, houses: [House], findings: [Finding]) -> ErrorsByBlock {
  require findings.size == houses.size

  claim result.size == street.blocks.size
  claim are_errors_by_block(houses, findings, result)

  var numbers = List.filled(street.blocks.size, List<HouseNumber>())
  for at, finding in findings {
    if finding.verdict.is_error() and finding.placement is :sure(spot) {
      numbers[spot.block].push(houses[at].number)
    }
  }

  numbers
}
