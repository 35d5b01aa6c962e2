// Recognizes the mistakes in a street's records, such as lines that were drawn backward.
//
// trials.stet chooses each block's flip, runs.stet keeps those that gain enough, and
// extensions.stet lengthens the ranges. The repairs are then really made and the houses checked
// again, so what's promised is what a check of the repaired street will find.
part advice_rules

import ./extensions
import ./gains { Errors, error_count, gains_two, least_gain, wrong_numbers }
import ./geometry { Radius }
import ./repairs { Extensions, Flip, Repair, combined, repaired }
import ./runs { Flipping, gaining_runs, is_run_of_flips }
import ./streets { Street }
import ./trials { best_trials, is_tie_for_the_swap }
import ./verdicts { Finding, House }

// What may be suggested.
pub type Scope = nothing | reversals | repairs

// The flips to try, in order of preference.
fn Scope.flips(self) -> List<Flip> {
  match self {
    :nothing => []
    :reversals => [:reverse_line]
    :repairs => [
      :reverse_line,
      :swap_sides,
      :swap_from_and_to(none),
      :swap_from_and_to(:left),
      :swap_from_and_to(:right),
    ]
  }
}

// A repair for each block, and each house's finding once they're made.
pub data Plan { repairs: List<Repair>, findings: List<Finding> }

pub data Review { as_drawn: List<Finding>, plan: Plan? }

pub fn review(
  street: Street,
  houses: [House],
  scope: Scope = :reversals,
  radius: Radius? = none,
) -> Review {
  claim result.as_drawn == verdicts.check(street, houses, radius)
  claim if result.plan is some(plan) {
    plan.repairs.size == street.blocks.size
      and plan.findings == verdicts.check(repaired(street, plan.repairs), houses, radius)
      and error_count(plan.findings) + 2 <= error_count(result.as_drawn)
  }

  claim if result.plan is some(plan) {
    wrong_numbers(houses, plan.findings.map(finding => finding.verdict)).size() + 2
      <= wrong_numbers(houses, result.as_drawn.map(finding => finding.verdict)).size()
  }

  claim if result.plan is some(plan) { plan.repairs.any(repair => not repair.is_empty()) }
  claim if result.plan is some(plan) { plan.repairs.all(repair => scope.allows(repair)) }
  claim if result.plan is some(plan) { repaired(street, plan.repairs).keeps_numbers_of(street) }
  claim if result.plan is some(plan) { plan.helps_each_run(street, houses, result.as_drawn) }
  claim if scope == :repairs and result.plan is some(plan) {
    every at, repair in plan.repairs {
      if is_tie_for_the_swap(street, at, houses, result.as_drawn, radius) {
        repair.flip != :reverse_line
      }
    }
  }

  as_drawn = verdicts.check(street, houses, radius)

  // Most streets have too few errors to be worth a trial.
  if as_drawn.count(finding => finding.verdict.is_error()) < least_gain {
    return Review { as_drawn, plan: none }
  }

  before = Errors(street, houses, as_drawn)
  best = best_trials(street, houses, as_drawn, before, scope.flips(), radius)
  Flipping { runs, flips } = gaining_runs(street, before, best)
  extended = if scope == :repairs {
    extensions.after_flips(street, flips, houses, as_drawn, radius)
  } else {
    Extensions()
  }

  repairs = combined(flips, extended)
  if repairs.all(repair => repair.is_empty()) { return Review { as_drawn, plan: none } }

  findings = verdicts.check(repaired(street, repairs), houses, radius)

  // The runs were chosen by a trial, so each has to show its gain again in what will be listed.
  after = Errors(street, houses, findings)
  is_worthwhile = gains.is_enough(before.on_street, after.on_street)
    and runs.all(run => gains.is_enough(before.on_run(run), after.on_run(run)))
  proof gains.street_tally_shows_in_findings(houses, as_drawn, before)
  proof gains.street_tally_shows_in_findings(houses, findings, after)
  prove every run in runs {
    if is_worthwhile { gains_two(run, houses, as_drawn, findings) }
  } by {
    gains.gain_shows_in_findings(run, houses, as_drawn, findings, before, after)
  }

  prove if is_worthwhile {
    Plan { repairs, findings }.helps_each_run(street, houses, as_drawn)
  }

  Review { as_drawn, plan: if is_worthwhile { Plan { repairs, findings } } else { none } }
}
