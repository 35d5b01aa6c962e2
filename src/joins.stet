// Finds the runs of blocks that are joined end to end.
part proofs/joins

import ./geometry { Point }
import ./streets { Street }

// Splits some blocks, given by index, into their runs.
pub fn runs_of(street: Street, chosen: Set<Int>) -> List<List<Int>> {
  claim every run in result {
    run.size > 0 and run.all_distinct(at => at) and street.is_run(chosen, run)
  }

  by_end = blocks_by_end(street, chosen)
  var runs = List<List<Int>>(), seen = Set<Int>()
  for first in chosen {
    if seen.has(first) { continue }
    run = run_from(street, first, by_end)
    seen.extend(run)
    runs.push(run)
  }

  runs
}

// The indexes of the blocks that have an end at each point.
type ByEnd = Map<Point, List<Int>>

fn blocks_by_end(street: Street, chosen: Set<Int>) -> ByEnd {
  claim are_by_end(street, chosen, result)

  var by_end = ByEnd()
  for at in chosen {
    invariant every point: Point {
      every other: Int {
        is_listed(by_end, point, other)
          == (chosen.has(other) and not _rest.has(other) and ends_at(street, other, point))
      }
    }

    [start, end] = street.blocks[at].ends()
    by_end.get_or_insert(start, []).push(at)
    by_end.get_or_insert(end, []).push(at)
  }

  by_end
}

// The block at `first`, and every other that joins lead to.
fn run_from(street: Street, first: Int, by_end: ByEnd) -> List<Int> {
  claim result.has(first) and result.all_distinct(at => at)
  claim every chosen: Set<Int> {
    if chosen.has(first) and are_by_end(street, chosen, by_end) { street.is_run(chosen, result) }
  }

  var run: List<Int> = [first], found = Set.of(run), done = 0
  while done < run.size {
    invariant every at: Int { found.has(at) == run.has(at) }
    invariant every n in 0..done {
      every other: Int {
        if leads_to(street, by_end, run[n], other) { run.has(other) }
      }
    }

    [start, end] = street.blocks[run[done]].ends()
    joined = by_end[start] + by_end[end]
    prove every other: Int {
      joined.has(other) == leads_to(street, by_end, run[done], other)
    }

    spec before = run
    for tried, other in joined {
      invariant before.is_prefix_of(run) and run.all_distinct(at => at)
      invariant every at: Int { found.has(at) == run.has(at) }
      invariant every n in 0..tried { run.has(joined[n]) }
      invariant every later in 1..run.size {
        any earlier in 0..later { leads_to(street, by_end, run[earlier], run[later]) }
      }

      if found.add(other) { run.push(other) }
    }

    done += 1
  }

  prove every chosen: Set<Int> {
    if chosen.has(first) and are_by_end(street, chosen, by_end) { street.is_run(chosen, run) }
  } by {
    prove every a: Int {
      every b: Int {
        leads_to(street, by_end, a, b) == (chosen.has(b) and street.joins(a, b))
      }
    }
  }

  run
}
