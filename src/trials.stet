// Tries flips on a street's blocks, and chooses the one that suits each block best.
//
// Nothing is inferred from symmetry: each flip really is made, and the houses are checked again.
import ./gains { Errors, tally }
import ./geometry { Radius }
import ./repairs { Flip, Repair, repaired }
import ./streets { Block, HouseNumber, Street }
import ./verdicts { Finding, House }

// A flip of one block, and the house number of each address there that then has an error.
pub data Trial { flip: Flip, errors: List<HouseNumber> }

// The trial whose flip a block takes, if any leaves it fewer errors, at fewer houses. Of two that
// do equally well, it's the first, except that swapping sides may beat a reversal.
fn choose(street: Street, block: Block, before: [HouseNumber], trials: [Trial]) -> Trial? {
  claim result is not some(trial) or trials.has(trial)

  helpful = trials.filter(trial => gains.between(before, trial.errors) > 0)
  best = try helpful.min_by(trial => tally(trial.errors))

  // The houses can't always tell a backward line from swapped ranges, but the next blocks may.
  if best.flip == :reverse_line
      and trials.first_where(trial => trial.flip == :swap_sides) is some(swap)
      and tally(swap.errors) == tally(best.errors)
      and street.numbers_follow_on(block) {
    return swap
  }

  best
}

// Whether the block's numbers follow on, and yet the trials of reversing it and of swapping its
// sides leave it as many errors, at as many houses.
pub spec fn is_tie_for_the_swap(
  street: Street,
  at: Int,
  houses: [House],
  as_drawn: [Finding],
  radius: Radius?,
) -> Bool {
  street.blocks.get(at) is some(block)
    and street.numbers_follow_on(block) returns _
    and street.numbers_follow_on(block)
    and errors_after(:reverse_line, street, houses, as_drawn, radius) returns _
    and errors_after(:swap_sides, street, houses, as_drawn, radius) returns _
    and tally(errors_after(:reverse_line, street, houses, as_drawn, radius).on_block(at))
      == tally(errors_after(:swap_sides, street, houses, as_drawn, radius).on_block(at))
}

// For each block, the trial of the best of these flips, if any helps. `before` has the errors of
// `as_drawn`.
pub fn best_trials(
  street: Street,
  houses: [House],
  as_drawn: [Finding],
  before: Errors,
  flips: [Flip],
  radius: Radius?,
) -> List<Trial?> {
  claim result.size == street.blocks.size
  claim every best in result { best is not some(trial) or flips.has(trial.flip) }
  claim every at, best in result {
    if flips.has(:swap_sides) and is_tie_for_the_swap(street, at, houses, as_drawn, radius) {
      best?.flip != :reverse_line
    }
  }

  indexes = List.filled_by(street.blocks.size, at => Int(at))
  faulty = indexes.filter(at => before.any_on_block(at))
  tried = flips.filter(flip => faulty.any(at => flip.suits(street.blocks[at])))
  outcomes = tried.map(flip => errors_after(flip, street, houses, as_drawn, radius))
  indexes.map(at => {
    if not before.any_on_block(at) { return none }
    choose(street, street.blocks[at], before.on_block(at), trials_on(street, at, tried, outcomes))
  })
}

// The trial of each flip that suits the block. `outcomes` has the street's errors after each flip.
fn trials_on(street: Street, at: Int, flips: [Flip], outcomes: [Errors]) -> List<Trial> {
  require outcomes.size == flips.size

  claim every trial in result {
    any n, flip in flips {
      trial.flip == flip and trial.errors == outcomes[n].on_block(at)
    }
  }

  claim if flips.has(:swap_sides) { result.any(trial => trial.flip == :swap_sides) }

  var trials = List<Trial>()
  for n, flip in flips {
    if flip.suits(street.blocks[at]) {
      trials.push(Trial { flip, errors: outcomes[n].on_block(at) })
    }
  }

  trials
}

// A flip only affects the houses that stand on its block, so one trial with every block flipped
// settles each of them.
fn errors_after(
  flip: Flip,
  street: Street,
  houses: [House],
  as_drawn: [Finding],
  radius: Radius?,
) -> Errors {
  claim every at in 0..street.blocks.size { result.has_block(at) }

  trial = repaired(street, List.filled(street.blocks.size, Repair { flip }))
  Errors(street, houses, verdicts.recheck(trial, flip == :reverse_line, houses, as_drawn, radius))
}
