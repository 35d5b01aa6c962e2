// The correction list, as text for a person to read.
import printf
import ./corrections { Checked, Corrections, Entry }
import ./input { Address }
import ./location
import ./sides { Side }
import ./streets { Street }
import ./verdicts

// With `lists_all`, correct houses get a line too.
pub fn text(list: Corrections, lists_all: Bool) -> Text {
  var lines = List<Text>()
  for checked in list.streets {
    lines.append(section(checked.street.name, street_lines(checked, lists_all)))
  }

  lines.append(
    section(
      "On no known street",
      list.unknown.map(address => "{name(address)}: there is no street \"{address.street}\"."),
    )
  )
  lines.push(summary(list))

  // Names come from the input, and mustn't be able to break a line or control a terminal.
  lines.map(line => "{printf.replace_control_chars(line)}\n").join("")
}

fn section(title: Str, lines: [Text]) -> List<Text> {
  if lines.is_empty() { return [] }

  var all: List<Text> = [title]
  for line in lines { all.push("  {line}") }
  all.push("")
  all
}

fn street_lines(checked: Checked, lists_all: Bool) -> List<Text> {
  mended = checked.mended()
  listed = checked.entries
    .filter(entry => lists_all or entry.finding.verdict != :correct)
    .map(entry => entry_line(mended, entry))
  if not checked.is_changed() { return listed }

  before = checked.entries.count(entry => entry.as_drawn.is_error())
  after = checked.entries.count(entry => entry.finding.verdict.is_error())
  explained = checked.entries.filter(entry => entry.outcome() == :explained)
  var ids = List<Text>()
  for at, block in checked.street.blocks {
    if checked.repairs[at].flip == :reverse_line { ids.push(block.id) }
  }

  blocks = if ids.size == 1 { "line of block" } else { "lines of blocks" }
  var lines: List<Text> = [
    "Reverse the {blocks} {ids.join(", ")}. The street's errors fall from {before} to {after}.",
    "That explains {explained.map(entry => entry.address.label).join(", ")}.",
  ]

  if not listed.is_empty() {
    lines.push("Once it's reversed, with left and right as they are then:")
  }

  lines + listed
}

fn entry_line(street: Street, entry: Entry) -> Text {
  verdict = entry.finding.verdict
  places = entry.finding.placement.distinct_spots()
    .map(spot => "{position(street, spot.block, spot.side)} at {location.for_people(spot)}")
  var line = "{name(entry.address)}: {verdicts.title(verdict)}. It stands {places.join(" or ")}."

  if verdict is :out_of_order(other) { line += " It and {other} stand in the wrong order." }
  if verdict is :wrong_side | :wrong_block | :out_of_range | :ambiguous {
    homes = street.homes_of(entry.address.house.number)
      .map(((block, side)) => position(street, block, side))
    line += if homes.is_empty() {
      " No range has its number."
    } else {
      " Its number belongs {homes.join(" or ")}."
    }
  }

  if verdict.is_error() and not entry.as_drawn.is_error() {
    line += " The backward line was hiding this."
  }

  line
}

fn name(address: Address) -> Text {
  if address.id.is_empty() {
    "{address.label} (line {address.line})"
  } else {
    "{address.label} ({address.id}, line {address.line})"
  }
}

fn position(street: Street, block: Size, side: Side?) -> Text {
  relation = if side is some(known) { "{known.name} of" } else { "in line with" }
  "{relation} block {street.blocks[block].id}"
}

fn summary(list: Corrections) -> Text {
  total = corrections.Outcome.all.sum(outcome => list.count(outcome))
  counts = [
    "{list.count(:correct).with_commas()} correct",
    "{list.count(:explained).with_commas()} explained by a reversal",
    "{list.count(:error).with_commas()} to correct",
    "{list.count(:undecided).with_commas()} undecided",
  ]

  "{total.with_noun("address", "addresses")}: {counts.join(", ")}."
}
