// README.md's rules for reversals and repairs, worked out the slow way.
//
// This has its own counting, runs, ties and extensions on purpose. If it borrowed the program's,
// one slip would change both.
import ../geometry { Radius }
import ../repairs { Flip, Repair, repaired }
import ../sides { Side }
import ../streets { Block, HouseNumber, Line, Range, Street }
import ../verdicts { Finding, House }

// How many addresses have an error, and at how many houses, among those that stand on some blocks.
fn tally(houses: [House], findings: [Finding], blocks: [Int]) -> (Int, Int) {
  var numbers = List<HouseNumber>()
  for at, finding in findings {
    :sure(spot) = finding.placement.position else continue
    if blocks.has(spot.block) and finding.verdict.is_error() { numbers.push(houses[at].number) }
  }

  (numbers.size, Set.of(numbers).size)
}

fn falls_by(gain: Int, before: (Int, Int), after: (Int, Int)) -> Bool {
  after.0 + gain <= before.0 and after.1 + gain <= before.1
}

fn share_an_end(a: Line, b: Line) -> Bool {
  [a[0].from, a[a.size - 1].to].any(end => end == b[0].from or end == b[b.size - 1].to)
}

// The block at `at`, and those among `alike` that joins lead to.
fn run_around(street: Street, at: Int, alike: [Int]) -> List<Int> {
  var run: List<Int> = [at]
  for _ in alike {
    run = alike.filter(
      a => run.any(b => share_an_end(street.blocks[a].line, street.blocks[b].line))
    )
  }

  run
}

pub fn with_reversed(street: Street, blocks: [Int]) -> Street {
  var redrawn = copy street
  for at in blocks { redrawn.blocks[at] = street.blocks[at].reversed() }
  redrawn
}

// The blocks to reverse, the slow way: each block and each run is reversed and checked by itself.
pub fn model_reversals(street: Street, houses: [House], radius: Radius?) -> List<Int> {
  as_drawn = verdicts.check(street, houses, radius)
  all = List.filled_by(street.blocks.size, at => Int(at))
  helped = all.filter(at => {
    findings = verdicts.check(with_reversed(street, [at]), houses, radius)
    falls_by(1, tally(houses, as_drawn, [at]), tally(houses, findings, [at]))
  })

  chosen = helped.filter(at => {
    run = run_around(street, at, helped)
    findings = verdicts.check(with_reversed(street, run), houses, radius)
    falls_by(2, tally(houses, as_drawn, run), tally(houses, findings, run))
  })

  findings = verdicts.check(with_reversed(street, chosen), houses, radius)
  if falls_by(2, tally(houses, as_drawn, all), tally(houses, findings, all)) { chosen } else { [] }
}

fn tally_with(
  street: Street,
  houses: [House],
  blocks: [Int],
  chosen: [Flip?],
  radius: Radius?,
) -> (Int, Int) {
  var trial = copy street
  for at in blocks {
    trial.blocks[at] = repairs.flipped(street.blocks[at], chosen[at])
  }

  tally(houses, verdicts.check(trial, houses, radius), blocks)
}

// Each flip to try on a block, with its number in the rule.
fn numbered_flips(block: Block) -> List<(Int, Flip)> {
  directions = [block.left, block.right].filter_map(range => range.map(it => it.to < it.from))
  third: List<(Int, Flip)> = if directions.has(true) and directions.has(false) {
    [(3, :swap_from_and_to(:left)), (3, :swap_from_and_to(:right))]
  } else {
    [(3, :swap_from_and_to(none))]
  }

  [(1, Flip.reverse_line), (2, Flip.swap_sides)] + third
}

fn model_follows_on(street: Street, block: Block) -> Bool {
  ranges = [block.left, block.right].filter_map(range => range)
  falling = ranges.count(range => range.to < range.from)
  if 0 < falling < ranges.size { return false }

  (first, last) = (block.line[0].from, block.line[block.line.size - 1].to)
  (low_end, high_end) = if falling == 0 { (first, last) } else { (last, first) }
  own = ranges.flat_map(range => [range.from, range.to]).min() else return false
  var is_for = false, is_against = false
  for other in street.blocks {
    theirs = [other.left?.from, other.left?.to, other.right?.from, other.right?.to]
        .filter_map(number => number)
        .min()
      else continue
    for end in [other.line[0].from, other.line[other.line.size - 1].to] {
      if (theirs < own and end == low_end) or (theirs > own and end == high_end) { is_for = true }
      if (theirs < own and end == high_end) or (theirs > own and end == low_end) {
        is_against = true
      }
    }
  }

  is_for and not is_against
}

// Each block's flip, the slow way: every flip and every run is made and checked by itself.
fn model_flips(street: Street, houses: [House], radius: Radius?) -> List<Flip?> {
  as_drawn = verdicts.check(street, houses, radius)
  all = List.filled_by(street.blocks.size, at => Int(at))
  best = all.map(at => {
    tried = numbered_flips(street.blocks[at]).map(((kind, flip)) => {
      (kind, flip, tally_with(street, houses, [at], List.filled(all.size, flip), radius))
    })

    helpful = tried.filter(it => falls_by(1, tally(houses, as_drawn, [at]), it.2))
    ranked = helpful.sorted_by(((_, _, (errors, numbers))) => (numbers, errors))
    taken = ranked.first() else return none
    is_tie = taken.1 == :reverse_line and tried[1].2 == taken.2
    if is_tie and model_follows_on(street, street.blocks[at]) {
      (2, Flip.swap_sides)
    } else {
      (taken.0, taken.1)
    }
  })

  chosen = best.map(taken => taken.map(it => it.1))
  all.map(at => {
    (kind, flip) = try best[at]
    alike = all.filter(other => best[other] is some((own, _)) and own == kind)
    run = run_around(street, at, alike)
    after = tally_with(street, houses, run, chosen, radius)
    if falls_by(2, tally(houses, as_drawn, run), after) { flip } else { none }
  })
}

// No drawn number is higher.
const top_number = 300

fn with_range(street: Street, at: Int, side: Side, range: Range) -> Street {
  var changed = copy street
  if side == :left { changed.blocks[at].left = range } else { changed.blocks[at].right = range }
  changed
}

// One side's extension if it had no rival, the slow way: its range is stretched a number at a time.
fn model_extension(
  street: Street,
  houses: [House],
  at: Int,
  side: Side,
  radius: Radius?,
) -> Range? {
  range = try street.blocks[at].range(side)
  if (range.from + range.to) % 2 == 1 { return none }

  falls = range.to < range.from
  var low = min(range.from, range.to), high = max(range.from, range.to)
  while low >= 2 and street.homes_of(low - 2).is_empty() { low -= 2 }
  while high <= top_number and street.homes_of(high + 2).is_empty() { high += 2 }
  widest = if falls { Range { from: high, to: low } } else { Range { from: low, to: high } }

  before = verdicts.check(street, houses, radius)
  all = List.filled_by(houses.size, n => n)
  here = all.filter(n => {
    before[n].placement.position is :sure(spot) and spot.block == at and spot.side == side
  })

  stretched = verdicts.check(with_range(street, at, side, widest), houses, radius)
  numbers = here.filter(n => stretched[n].verdict == :correct).map(n => houses[n].number)
  held = (numbers + [range.from, range.to]).sorted()
  (first, last) = (held[0], held[held.size - 1])
  extension = if falls { Range { from: last, to: first } } else { Range { from: first, to: last } }

  after = verdicts.check(with_range(street, at, side, extension), houses, radius)
  if all.any(n => before[n].verdict == :correct and after[n].verdict.is_error()) { return none }
  own = here.map(n => houses[n])
  was = tally(own, here.map(n => before[n]), [at])
  if falls_by(2, was, tally(own, here.map(n => after[n]), [at])) { extension } else { none }
}

// Each block's repair, or none if the street doesn't gain two.
pub fn model_repairs(street: Street, houses: [House], radius: Radius?) -> List<Repair>? {
  var proposed = model_flips(street, houses, radius).map(flip => Repair { flip })
  turned = repaired(street, proposed)
  var wanted = List<(Int, Side, Range, List<Int>)>()
  for at, block in turned.blocks {
    for side in Side.all {
      range = model_extension(turned, houses, at, side, radius) else continue
      added = List
        .filled_by(top_number, n => Int(n))
        .filter(n => range.has(n) and not block.has_on(side, n))
      wanted.push((at, side, range, added))
    }
  }

  for (at, side, range, added) in wanted {
    if added.any(number => wanted.count(other => other.3.has(number)) > 1) { continue }
    if side == :left { proposed[at].left = range } else { proposed[at].right = range }
  }

  all = List.filled_by(street.blocks.size, at => Int(at))
  before = tally(houses, verdicts.check(street, houses, radius), all)
  after = tally(houses, verdicts.check(repaired(street, proposed), houses, radius), all)
  if falls_by(2, before, after) { proposed } else { none }
}
