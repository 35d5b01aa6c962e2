// Keeps a block's flip only if its run of joined blocks gains two. So strays in unrelated places
// never add up to a flip.
import ./gains { Errors }
import ./joins
import ./repairs { Flip, Kind, kind_of }
import ./streets { HouseNumber, Street }
import ./trials { Trial }

// Whether these blocks take one kind of flip, are all linked by joins, and are joined to no other
// that takes that kind.
pub spec fn is_run_of_flips(street: Street, flips: [Flip?], run: [Int]) -> Bool {
  (every at in run {
    0 <= at < flips.size and every other in 0..flips.size {
      is_alike = flips[at] is some(a) and flips[other] is some(b) and kind_of(a) == kind_of(b)
      (if run.has(other) { is_alike })
        and if is_alike and street.joins(at, other) { run.has(other) }
    }
  })
    and every later in 1..run.size {
      any earlier in 0..later { street.joins(run[earlier], run[later]) }
    }
}

// The runs to flip, as the indexes of their blocks, and the flip of each block that's in one.
pub data Flipping { runs: List<List<Int>>, flips: List<Flip?> }

// `best` has each block's best trial, and `before` has the errors of the street as it's drawn.
pub fn gaining_runs(street: Street, before: Errors, best: [Trial?]) -> Flipping {
  claim result.flips.size == best.size
  claim every at, flip in result.flips {
    flip == if any run in result.runs { run.has(at) } { best[at]?.flip } else { none }
  }

  claim every run in result.runs {
    run.size > 0 and run.all_distinct(at => at) and is_run_of_flips(street, result.flips, run)
  }

  tried = best.map(trial => trial?.flip)
  var runs = List<List<Int>>()
  for kind in Kind.all { runs.append(runs_of_kind(street, tried, kind)) }
  runs.retain(run => gains.is_enough(before.on_run(run), errors_left(run, best)))

  chosen = Set.of(runs.flat_map(run => run))
  prove every at: Int {
    chosen.has(at) == any run in runs { run.has(at) }
  }

  flips = List.filled_by(best.size, at => if chosen.has(at) { tried[at] } else { none })

  // The runs were formed among all the flips, and are still runs among those that are kept.
  prove every run in runs { is_run_of_flips(street, flips, run) } by {
    run_outlasts_others(street, tried, flips, run)
  }

  Flipping { runs, flips }
}

// Leaving out the flips of other blocks changes no run.
proof fn run_outlasts_others(street: Street, tried: [Flip?], kept: [Flip?], run: [Int]) {
  require kept.size == tried.size, is_run_of_flips(street, tried, run)
  require every at, flip in kept { flip == tried[at] or (flip is none and not run.has(at)) }

  claim is_run_of_flips(street, kept, run)
}

fn runs_of_kind(street: Street, flips: [Flip?], kind: Kind) -> List<List<Int>> {
  claim every run in result {
    run.size > 0 and run.all_distinct(at => at) and is_run_of_flips(street, flips, run)
  }

  indexes = List.filled_by(flips.size, at => Int(at))
  alike = Set.of(indexes.filter(at => flips[at] is some(flip) and kind_of(flip) == kind))
  prove every at: Int {
    alike.has(at) == (0 <= at < flips.size and flips[at] is some(flip) and kind_of(flip) == kind)
  }

  joins.runs_of(street, alike)
}

// The errors on a run once each of its blocks is flipped.
fn errors_left(run: [Int], best: [Trial?]) -> List<HouseNumber> {
  run.flat_map(at => (best[at] else panic("each block of a run has a flip")).errors)
}
