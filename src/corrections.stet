// Checks every address against its street, and arranges the results for a report.
import ./input { Address }
import ./reversal
import ./streets { Street }
import ./verdicts { Finding, Verdict }

// `finding` is what holds once the street's reversal is done, if it has one.
pub data Entry { address: Address, finding: Finding, as_drawn: Verdict }

// `reversed` has the ids of the blocks to reverse. The entries are in order of house number.
pub data Checked { street: Street, reversed: List<Text>, entries: List<Entry> }

// Whether each entry has its own house's verdict on the street as it's drawn, and its own finding
// on the street that's left by reversing the blocks that are named.
pub spec fn Checked.has_own_findings(self) -> Bool {
  opaque
  houses = @entries.map(entry => entry.address.house)
  verdicts.check(@street, houses) returns _
    and verdicts.check(@street, houses).map(finding => finding.verdict)
      == @entries.map(entry => entry.as_drawn)
    and any mended: Street {
      mended.is_redrawn(@street, @reversed)
        and verdicts.check(mended, houses) returns _
        and verdicts.check(mended, houses) == @entries.map(entry => entry.finding)
    }
}

// Whether any reversal names real blocks, each once, and leaves at least two fewer errors.
pub spec fn Checked.is_worthwhile(self) -> Bool {
  opaque
  before = @entries.count(entry => entry.as_drawn.is_error())
  after = @entries.count(entry => entry.finding.verdict.is_error())
  @reversed.all_distinct(id => id)
    and (every id in @reversed {
      any block in @street.blocks { block.id == id }
    })
    and (@reversed.size == 0 or after + 2 <= before)
}

// Whether any reversal leaves at least two fewer houses with an error, however many addresses each
// has. So it never rests on one building, and a building's units can't outvote its neighbors.
pub spec fn Checked.helps_several_houses(self) -> Bool {
  opaque
  houses = @entries.map(entry => entry.address.house)
  before = reversal.wrong_numbers(houses, @entries.map(entry => entry.as_drawn))
  after = reversal.wrong_numbers(houses, @entries.map(entry => entry.finding.verdict))
  @reversed.size == 0 or after.size() + 2 <= before.size()
}

// Whether each block that's named is in a run of joined blocks that gains two houses by itself. So
// strays in unrelated places never add up to a reversal.
pub spec fn Checked.helps_each_run(self) -> Bool {
  opaque
  houses = @entries.map(entry => entry.address.house)
  @reversed.size == 0
    or (verdicts.check(@street, houses) returns _ and any named: reversal.Reversal {
      (every at, block in @street.blocks { named.blocks.has(at) == @reversed.has(block.id) })
        and named.findings == @entries.map(entry => entry.finding)
        and named.helps_each_run(@street, houses, verdicts.check(@street, houses))
    })
}

// The streets are in order of name. `unknown` has the addresses whose street has no record.
pub data Corrections { streets: List<Checked>, unknown: List<Address> }

pub spec fn Corrections.times_listed(self, address: Address) -> Int {
  @streets.sum(checked => checked.entries.count(entry => entry.address == address))
    + @unknown.count(other => other == address)
}

pub fn compile(
  streets: Map<Text, Street>,
  addresses: [Address],
  may_reverse: Bool = true,
) -> Corrections {
  proved require every _, street in streets { street.has_distinct_ids() }

  // No address is lost, repeated or made up.
  claim every address: Address {
    result.times_listed(address) == addresses.count(other => other == address)
  }

  // Each is checked against the street that it names, along with every other that names it.
  claim every address in result.unknown { not streets.has(address.key()) }
  claim every checked in result.streets {
    any key, street in streets {
      checked.street == street
        and has_just(checked.entries.map(entry => entry.address), addresses, key)
    }
  }

  claim every checked in result.streets {
    checked.has_own_findings()
      and checked.is_worthwhile()
      and checked.helps_several_houses()
      and checked.helps_each_run()
      and (may_reverse or checked.reversed.is_empty())
  }

  var by_street = addresses.group_by(address => address.key())
  spec groups = by_street
  keys = by_street.keys().sorted()
  prove keys.all_distinct(key => key)
  prove every key in keys { groups.has(key) }
  prove every address in addresses { keys.has(address.key()) }

  var corrections = Corrections { streets: [], unknown: [] }
  for done, key in keys {
    invariant every later in done..keys.size {
      by_street.get(keys[later]) == groups.get(keys[later])
    }

    invariant every address: Address {
      corrections.times_listed(address)
        == if addresses.has(address) and keys[..done].has(address.key()) {
          addresses.count(other => other == address)
        } else {
          0
        }
    }

    invariant every address in corrections.unknown { not streets.has(address.key()) }
    invariant every checked in corrections.streets {
      any own, street in streets {
        checked.street == street
          and has_just(checked.entries.map(entry => entry.address), addresses, own)
      }
    }

    invariant every checked in corrections.streets {
      checked.has_own_findings()
        and checked.is_worthwhile()
        and checked.helps_several_houses()
        and checked.helps_each_run()
        and (may_reverse or checked.reversed.is_empty())
    }

    edit group = by_street.get(key) else panic("it's one of the keys")
    prove has_just(group, addresses, key)
    group.sort_by(address => (address.house.number, address.label[..]))
    prove has_just(group, addresses, key)
    spec before = corrections
    if streets.get(key) is some(street) {
      corrections.streets.push(check_street(street, group, may_reverse))
    } else {
      corrections.unknown.extend(group)
    }

    prove every address: Address {
      corrections.times_listed(address)
        == before.times_listed(address) + group.count(other => other == address)
    }
  }

  corrections
}

// Whether the group has the addresses that name the street with this key, each as often as it's
// given.
pub spec fn has_just(group: [Address], addresses: [Address], key: Text) -> Bool {
  (every address in group { addresses.has(address) }) and every address in addresses {
    group.count(other => other == address)
      == if address.key() == key { addresses.count(other => other == address) } else { 0 }
  }
}

fn check_street(street: Street, addresses: [Address], may_reverse: Bool) -> Checked {
  claim result.street == street and result.entries.map(entry => entry.address) == addresses
  claim may_reverse or result.reversed.is_empty()
  claim if street.has_distinct_ids() { result.has_own_findings() and result.is_worthwhile() }
  claim result.helps_several_houses()
  claim if street.has_distinct_ids() { result.helps_each_run() }

  houses = addresses.map(address => address.house)
  review = if may_reverse {
    reversal.review(street, houses)
  } else {
    reversal.Review { as_drawn: verdicts.check(street, houses), reversal: none }
  }

  findings = if review.reversal is some(found) { found.findings } else { review.as_drawn }
  reversed = if review.reversal is some(found) { street.ids_of(found.blocks) } else { List<Text>() }
  checked = Checked {
    street,
    reversed,
    entries: List.filled_by(addresses.size, at => Entry {
      address: addresses[at],
      finding: findings[at],
      as_drawn: review.as_drawn[at].verdict,
    }),
  }

  spec mended = if review.reversal is some(found) {
    street.with_reversed(found.blocks)
  } else {
    street
  }

  prove checked.entries.map(entry => entry.address.house) == houses
  prove checked.entries.map(entry => entry.finding) == findings
  prove checked.entries.map(entry => entry.as_drawn)
    == review.as_drawn.map(finding => finding.verdict)
  prove if street.has_distinct_ids() { mended.is_redrawn(street, checked.reversed) }
  prove verdicts.check(mended, houses) returns _ and verdicts.check(mended, houses) == findings
  prove if street.has_distinct_ids() and review.reversal is some(found) {
    (every at, block in street.blocks { found.blocks.has(at) == checked.reversed.has(block.id) })
      and found.helps_each_run(street, houses, verdicts.check(street, houses))
  }

  prove checked.entries.count(entry => entry.as_drawn.is_error())
    == reversal.error_count(review.as_drawn)
  prove checked.entries.count(entry => entry.finding.verdict.is_error())
    == reversal.error_count(findings)

  checked
}

pub type Outcome = correct | explained | error | undecided

pub fn Entry.outcome(self) -> Outcome {
  claim (result == :error) == @finding.verdict.is_error()
  claim (result == :undecided) == (@finding.verdict is :ambiguous | :no_side)
  claim (result == :explained) == (@finding.verdict == :correct and @as_drawn.is_error())

  if @finding.verdict.is_error() { return :error }
  if @finding.verdict != :correct { return :undecided }
  if @as_drawn.is_error() { :explained } else { :correct }
}

pub fn Corrections.count(self, outcome: Outcome) -> Int {
  known = @streets.sum(checked => checked.entries.count(entry => entry.outcome() == outcome))
  if outcome == :error { known + @unknown.size } else { known }
}

// Each address that's listed has just one outcome in the summary.
pub proof fn counts_add_up(list: Corrections) {
  claim list.count(:correct) + list.count(:explained) + list.count(:error) + list.count(:undecided)
    == list.streets.sum(checked => checked.entries.size) + list.unknown.size
}

pub fn Corrections.is_clean(self) -> Bool {
  claim result
    == (@unknown.is_empty() and every checked in @streets {
      every entry in checked.entries {
        entry.finding.verdict == :correct and not entry.as_drawn.is_error()
      }
    })

  Outcome.all.all(outcome => outcome == :correct or @count(outcome) == 0)
}
