// The correction list, as text for a person to read.
import printf
import ./advice { Scope }
import ./corrections { Checked, Corrections, Entry }
import ./input { Address }
import ./location
import ./repairs { Flip }
import ./sides { Side }
import ./streets { Street }
import ./verdicts

table Wording | remedy: Str | done: Str  | culprit: Str {
  reversals   | "reversal"  | "reversed" | "backward line"
  repairs     | "repair"    | "repaired" | "faulty record"
}

// With `lists_all`, correct houses get a line too.
pub fn text(list: Corrections, scope: Scope, lists_all: Bool) -> Text {
  wording: Wording = if scope == :repairs { :repairs } else { :reversals }
  var lines = List<Text>()
  for checked in list.streets {
    lines.append(section(checked.street.name, street_lines(checked, wording, lists_all)))
  }

  lines.append(
    section(
      "On no known street",
      list.unknown.map(address => "{name(address)}: there is no street \"{address.street}\"."),
    )
  )
  lines.push(summary(list, wording))

  // Names come from the input, and mustn't be able to break a line or control a terminal.
  lines.map(line => "{printf.replace_control_chars(line)}\n").join("")
}

fn section(title: Str, lines: [Text]) -> List<Text> {
  if lines.is_empty() { return [] }

  var all: List<Text> = [title]
  for line in lines { all.push("  {line}") }
  all.push("")
  all
}

fn street_lines(checked: Checked, wording: Wording, lists_all: Bool) -> List<Text> {
  mended = checked.mended()
  listed = checked.entries
    .filter(entry => lists_all or entry.finding.verdict != :correct)
    .map(entry => entry_line(mended, entry, wording))
  if not checked.is_changed() { return listed }

  before = checked.entries.count(entry => entry.as_drawn.is_error())
  after = checked.entries.count(entry => entry.finding.verdict.is_error())
  explained = checked.entries.filter(entry => entry.outcome() == :explained)
  fall = "The street's errors fall from {before} to {after}."
  var lines: List<Text> = match wording {
    :reversals => ["{reversal_line(checked)} {fall}"]
    :repairs => repair_lines(checked) + [fall]
  }

  lines.push("That explains {explained.map(entry => entry.address.label).join(", ")}.")
  if not listed.is_empty() {
    lines.push("Once it's {wording.done}, with left and right as they are then:")
  }

  lines + listed
}

fn reversal_line(checked: Checked) -> Text {
  var ids = List<Text>()
  for at, block in checked.street.blocks {
    if checked.repairs[at].flip == :reverse_line { ids.push(block.id) }
  }

  "Reverse the {if ids.size == 1 { "line of block" } else { "lines of blocks" }} {ids.join(", ")}."
}

fn repair_lines(checked: Checked) -> List<Text> {
  var lines = List<Text>()
  for at, block in checked.street.blocks {
    repair = checked.repairs[at]
    if repair.flip is some(flip) { lines.push("{instruction(flip)} block {block.id}.") }
    for side in Side.all {
      range = repair.extension(side) else continue
      lines.push(
        "Extend the {side.name} range of block {block.id} to run from {range.from} to {range.to}."
      )
    }
  }

  lines
}

fn instruction(flip: Flip) -> Text {
  match flip {
    :reverse_line => "Reverse the line of"
    :swap_sides => "Swap the left and right ranges of"
    :swap_from_and_to(none) => "Swap from and to in"
    :swap_from_and_to(some(side)) => "Swap from and to on the {side.name} of"
  }
}

fn entry_line(street: Street, entry: Entry, wording: Wording) -> Text {
  verdict = entry.finding.verdict
  places = location.places_of(entry.finding.placement.position)
  stands = places.spots.map(
    spot => "{position(street, spot.block, spot.side)} at {location.for_people(spot)}"
  )
  var line = "{name(entry.address)}: {verdicts.title(verdict)}. It stands {stands.join(" or ")}."

  if places.has_repeat { line += " The line passes there more than once." }
  if verdict is :out_of_order(other) { line += " It and {other} stand in the wrong order." }
  if verdict is :wrong_side | :wrong_block | :out_of_range | :too_far or verdict.is_ambiguous() {
    homes = street.homes_of(entry.address.house.number)
      .map(((block, side)) => position(street, block, side))
    line += if homes.is_empty() {
      " No range has its number."
    } else {
      " Its number belongs {homes.join(" or ")}."
    }
  }

  if verdict.is_error() and not entry.as_drawn.is_error() {
    line += " The {wording.culprit} was hiding this."
  }

  line
}

fn name(address: Address) -> Text {
  if address.id.is_empty() {
    "{address.label} (line {address.line})"
  } else {
    "{address.label} ({address.id}, line {address.line})"
  }
}

fn position(street: Street, block: Size, side: Side?) -> Text {
  relation = if side is some(known) { "{known.name} of" } else { "in line with" }
  "{relation} block {street.blocks[block].id}"
}

fn summary(list: Corrections, wording: Wording) -> Text {
  total = corrections.Outcome.all.sum(outcome => list.count(outcome))
  counts = [
    "{list.count(:correct).with_commas()} correct",
    "{list.count(:explained).with_commas()} explained by a {wording.remedy}",
    "{list.count(:error).with_commas()} to correct",
    "{list.count(:undecided).with_commas()} undecided",
  ]

  "{total.with_noun("address", "addresses")}: {counts.join(", ")}."
}
