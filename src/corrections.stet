// Checks every address against its street, and arranges the results for a report.
import ./input { Address }
import ./reversal
import ./streets { Street }
import ./verdicts { Finding, Verdict }

// `finding` is what holds once the street's reversal is done, if it has one.
pub data Entry { address: Address, finding: Finding, as_drawn: Verdict }

// `reversed` has the ids of the blocks to reverse. The entries are in order of house number.
pub data Checked { street: Street, reversed: List<Text>, entries: List<Entry> }

// The streets are in order of name. `unknown` has the addresses whose street has no record.
pub data Corrections { streets: List<Checked>, unknown: List<Address> }

pub fn compile(
  streets: Map<Text, Street>,
  addresses: [Address],
  may_reverse: Bool = true,
) -> Corrections {
  var by_street = Map<Text, List<Address>>()
  for address in addresses {
    by_street.get_or_insert(input.street_key(address.street), []).push(address)
  }

  var corrections = Corrections { streets: [], unknown: [] }
  for key in by_street.keys().sorted() {
    edit group = by_street.get(key) else panic("it's one of the keys")
    group.sort_by(address => (address.house.number, address.label[..]))
    if streets.get(key) is some(street) {
      corrections.streets.push(check_street(street, group, may_reverse))
    } else {
      corrections.unknown.extend(group)
    }
  }

  corrections
}

fn check_street(street: Street, addresses: [Address], may_reverse: Bool) -> Checked {
  houses = addresses.map(address => address.house)
  review = if may_reverse {
    reversal.review(street, houses)
  } else {
    reversal.Review { as_drawn: verdicts.check(street, houses), reversal: none }
  }

  findings = if review.reversal is some(found) { found.findings } else { review.as_drawn }
  blocks = if review.reversal is some(found) { found.blocks.keys() } else { List<Int>() }
  Checked {
    street,
    reversed: blocks.map(at => street.blocks[at].id),
    entries: List.filled_by(addresses.size, at => Entry {
      address: addresses[at],
      finding: findings[at],
      as_drawn: review.as_drawn[at].verdict,
    }),
  }
}

pub type Outcome = correct | explained | error | undecided

pub fn Entry.outcome(self) -> Outcome {
  if @finding.verdict.is_error() { return :error }
  if @finding.verdict != :correct { return :undecided }
  if @as_drawn.is_error() { :explained } else { :correct }
}

pub fn Corrections.count(self, outcome: Outcome) -> Int {
  known = @streets.sum(checked => checked.entries.count(entry => entry.outcome() == outcome))
  if outcome == :error { known + @unknown.size } else { known }
}

pub fn Corrections.is_clean(self) -> Bool {
  Outcome.all.all(outcome => outcome == :correct or @count(outcome) == 0)
}
