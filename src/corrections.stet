// Checks every address against its street, and arranges the results for a report.
import ./advice { Scope }
import ./gains
import ./geometry { Radius }
import ./input { Address }
import ./placing
import ./repairs { Repair, repaired }
import ./streets { Street }
import ./verdicts { Finding, Verdict }

// `finding` is what holds once the street's repairs are made, if it has any.
pub data Entry { address: Address, finding: Finding, as_drawn: Verdict }

// `street` is as it's drawn, and has a repair for each block. The entries are in order of house
// number.
pub data Checked { street: Street, repairs: List<Repair>, entries: List<Entry> }
  where repairs.size == street.blocks.size

pub fn Checked.is_changed(self) -> Bool { @repairs.any(repair => not repair.is_empty()) }

// The street that the findings describe.
pub fn Checked.mended(self) -> Street { repaired(@street, @repairs) }

// All that's promised of each street in the list.
pub spec fn Checked.keeps_promises(self, scope: Scope, radius: Radius?) -> Bool {
  @has_own_findings(radius)
    and @fits_distances(radius)
    and @is_worthwhile()
    and @helps_several_houses()
    and @helps_each_run(radius)
    and @keeps_numbers()
    and @repairs.all(repair => scope.allows(repair))
}

// Whether each entry has its own house's verdict on the street as it's drawn, and its own finding
// on the street that's left by the repairs.
pub spec fn Checked.has_own_findings(self, radius: Radius?) -> Bool {
  opaque
  houses = @entries.map(entry => entry.address.house)
  verdicts.check(@street, houses, radius) returns _
    and verdicts.check(@street, houses, radius).map(finding => finding.verdict)
      == @entries.map(entry => entry.as_drawn)
    and any mended: Street {
      repairs.is_repaired(mended, @street, @repairs)
        and verdicts.check(mended, houses, radius) returns _
        and verdicts.check(mended, houses, radius) == @entries.map(entry => entry.finding)
    }
}

// Whether just the addresses that are too far from the street as it's drawn are called so, both
// before and after the repairs.
pub spec fn Checked.fits_distances(self, radius: Radius?) -> Bool {
  opaque
  every entry in @entries {
    verdicts.fits_distance(@street, entry.address.house, radius, entry.as_drawn)
      and verdicts.fits_distance(@street, entry.address.house, radius, entry.finding.verdict)
  }
}

// Whether any repairs leave at least two fewer errors.
pub spec fn Checked.is_worthwhile(self) -> Bool {
  opaque
  before = @entries.count(entry => entry.as_drawn.is_error())
  after = @entries.count(entry => entry.finding.verdict.is_error())
  not @is_changed() or after + 2 <= before
}

// Whether any repairs leave at least two fewer houses with an error, however many addresses each
// has. So they never rest on one building, and a building's units can't outvote its neighbors.
pub spec fn Checked.helps_several_houses(self) -> Bool {
  opaque
  houses = @entries.map(entry => entry.address.house)
  before = gains.wrong_numbers(houses, @entries.map(entry => entry.as_drawn))
  after = gains.wrong_numbers(houses, @entries.map(entry => entry.finding.verdict))
  not @is_changed() or after.size() + 2 <= before.size()
}

// Whether each block that's flipped is in a run of joined blocks that gains two houses by itself.
// So strays in unrelated places never add up to a flip.
pub spec fn Checked.helps_each_run(self, radius: Radius?) -> Bool {
  opaque
  houses = @entries.map(entry => entry.address.house)
  not @is_changed()
    or (verdicts.check(@street, houses, radius) returns _ and any plan: advice.Plan {
      plan.repairs == @repairs
        and plan.findings == @entries.map(entry => entry.finding)
        and plan.helps_each_run(@street, houses, verdicts.check(@street, houses, radius))
    })
}

// Whether the repairs drop no number from any block, and make no new overlap.
pub spec fn Checked.keeps_numbers(self) -> Bool {
  opaque
  every mended: Street {
    if repairs.is_repaired(mended, @street, @repairs) { mended.keeps_numbers_of(@street) }
  }
}

// The streets are in order of name. `unknown` has the addresses whose street has no record.
pub data Corrections { streets: List<Checked>, unknown: List<Address> }

pub spec fn Corrections.times_listed(self, address: Address) -> Int {
  @streets.sum(checked => checked.entries.count(entry => entry.address == address))
    + @unknown.count(other => other == address)
}

// An address that's more than `radius` from its street is too far.
pub fn compile(
  streets: Map<Text, Street>,
  addresses: [Address],
  scope: Scope = :reversals,
  radius: Radius? = none,
) -> Corrections {
  // The list names a block by its id.
  proved require every _, street in streets { street.has_distinct_ids() }

  // No address is lost, repeated or made up.
  claim every address: Address {
    result.times_listed(address) == addresses.count(other => other == address)
  }

  // Each is checked against the street that it names, along with every other that names it.
  claim every address in result.unknown { not streets.has(address.key()) }
  claim every checked in result.streets {
    any key, street in streets {
      checked.street == street
        and has_just(checked.entries.map(entry => entry.address), addresses, key)
    }
  }

  claim every checked in result.streets { checked.keeps_promises(scope, radius) }

  // No far address passes, and no near one is called too far.
  claim every checked in result.streets {
    every entry in checked.entries {
      if placing.is_too_far(checked.street, entry.address.house.point, radius) {
        entry.outcome() is :error | :undecided
      } else {
        not entry.finding.verdict.says_too_far() and not entry.as_drawn.says_too_far()
      }
    }
  }

  var by_street = addresses.group_by(address => address.key())
  spec groups = by_street
  keys = by_street.keys().sorted()
  prove keys.all_distinct(key => key)
  prove every key in keys { groups.has(key) }
  prove every address in addresses { keys.has(address.key()) }

  var corrections = Corrections { streets: [], unknown: [] }
  for done, key in keys {
    invariant every later in done..keys.size {
      by_street.get(keys[later]) == groups.get(keys[later])
    }

    invariant every address: Address {
      corrections.times_listed(address)
        == if addresses.has(address) and keys[..done].has(address.key()) {
          addresses.count(other => other == address)
        } else {
          0
        }
    }

    invariant every address in corrections.unknown { not streets.has(address.key()) }
    invariant every checked in corrections.streets {
      any own, street in streets {
        checked.street == street
          and has_just(checked.entries.map(entry => entry.address), addresses, own)
      }
    }

    invariant every checked in corrections.streets { checked.keeps_promises(scope, radius) }

    edit group = by_street.get(key) else panic("it's one of the keys")
    prove has_just(group, addresses, key)
    group.sort_by(address => (address.house.number, address.label[..]))
    prove has_just(group, addresses, key)
    spec before = corrections
    if streets.get(key) is some(street) {
      corrections.streets.push(check_street(street, group, scope, radius))
    } else {
      corrections.unknown.extend(group)
    }

    prove every address: Address {
      corrections.times_listed(address)
        == before.times_listed(address) + group.count(other => other == address)
    }
  }

  corrections
}

// Whether the group has the addresses that name the street with this key, each as often as it's
// given.
pub spec fn has_just(group: [Address], addresses: [Address], key: Text) -> Bool {
  (every address in group { addresses.has(address) }) and every address in addresses {
    group.count(other => other == address)
      == if address.key() == key { addresses.count(other => other == address) } else { 0 }
  }
}

fn check_street(street: Street, addresses: [Address], scope: Scope, radius: Radius?) -> Checked {
  claim result.street == street and result.entries.map(entry => entry.address) == addresses
  claim result.keeps_promises(scope, radius)

  houses = addresses.map(address => address.house)
  review = advice.review(street, houses, scope, radius)
  findings = if review.plan is some(plan) { plan.findings } else { review.as_drawn }
  checked = Checked {
    street,
    repairs: if review.plan is some(plan) {
      copy plan.repairs
    } else {
      List.filled(street.blocks.size, Repair {})
    },
    entries: List.filled_by(addresses.size, at => Entry {
      address: addresses[at],
      finding: findings[at],
      as_drawn: review.as_drawn[at].verdict,
    }),
  }

  spec mended = if review.plan is some(plan) { repaired(street, plan.repairs) } else { street }
  prove checked.entries.map(entry => entry.address.house) == houses
  prove checked.entries.map(entry => entry.finding) == findings
  prove checked.entries.map(entry => entry.as_drawn)
    == review.as_drawn.map(finding => finding.verdict)
  prove repairs.is_repaired(mended, street, checked.repairs)
  prove verdicts.check(mended, houses, radius) returns _
    and verdicts.check(mended, houses, radius) == findings
  prove if review.plan is some(plan) {
    plan.helps_each_run(street, houses, verdicts.check(street, houses, radius))
  }

  prove every house in houses {
    placing.is_too_far(mended, house.point, radius)
      == placing.is_too_far(street, house.point, radius)
  } by {
    repairs.repairs_keep_distances(mended, street, checked.repairs, house.point, radius)
  }

  prove checked.entries.count(entry => entry.as_drawn.is_error())
    == gains.error_count(review.as_drawn)
  prove checked.entries.count(entry => entry.finding.verdict.is_error())
    == gains.error_count(findings)
  prove checked.helps_several_houses()
  prove checked.keeps_numbers()

  checked
}

pub type Outcome = correct | explained | error | undecided

pub fn Entry.outcome(self) -> Outcome {
  claim (result == :error) == @finding.verdict.is_error()
  claim (result == :undecided)
    == (@finding.verdict is :ambiguous | :ambiguous_and_too_far | :no_side)
  claim (result == :explained) == (@finding.verdict == :correct and @as_drawn.is_error())

  if @finding.verdict.is_error() { return :error }
  if @finding.verdict != :correct { return :undecided }
  if @as_drawn.is_error() { :explained } else { :correct }
}

pub fn Corrections.count(self, outcome: Outcome) -> Int {
  known = @streets.sum(checked => checked.entries.count(entry => entry.outcome() == outcome))
  if outcome == :error { known + @unknown.size } else { known }
}

// Each address that's listed has just one outcome in the summary.
pub proof fn counts_add_up(list: Corrections) {
  claim list.count(:correct) + list.count(:explained) + list.count(:error) + list.count(:undecided)
    == list.streets.sum(checked => checked.entries.size) + list.unknown.size
}

pub fn Corrections.is_clean(self) -> Bool {
  claim result
    == (@unknown.is_empty() and every checked in @streets {
      every entry in checked.entries {
        entry.finding.verdict == :correct and not entry.as_drawn.is_error()
      }
    })

  Outcome.all.all(outcome => outcome == :correct or @count(outcome) == 0)
}
