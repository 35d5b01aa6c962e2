// The correction list, as CSV for a spreadsheet or a script.
import csv
import ./corrections { Checked, Corrections, Entry }
import ./input { Address }
import ./location
import ./repairs { Flip, Repair }
import ./sides { Side }
import ./streets { Street }
import ./verdicts

data Row {
  street: Text,
  number: Text = "",
  id: Text = "",
  line: Int? = none,
  finding: Text,
  as_drawn: Text = "",
  block: Text = "",
  side: Text = "",
  nearest: Text = "",
  belongs: Text = "",
  out_of_order_with: Int? = none,
}

Row is csv.Csv

// With `lists_all`, houses that were correct all along get a row too.
pub fn text(list: Corrections, lists_all: Bool) -> Text {
  var rows = list.streets.flat_map(checked => street_rows(checked, lists_all))
  for address in list.unknown {
    rows.push(address_row(address.street, address, "unknown street", "unknown street"))
  }

  // Every column is :general, so that only a cell that could run as a formula is altered.
  formats = csv.column_names<Row>().map(_ => csv.ColumnFormat.general)
  var writer = csv.Writer.for_people(',', formats, line_ending: :lf)
  writer.write_header<Row>()
  for row in rows {
    writer.write_record(row) catch _ { panic("a Row has only text and numbers") }
  }

  writer.take_text()
}

fn street_rows(checked: Checked, lists_all: Bool) -> List<Row> {
  mended = checked.mended()
  var rows = List<Row>()
  for at, block in mended.blocks {
    rows.append(repair_rows(mended.name, block.id, checked.repairs[at]))
  }

  for entry in checked.entries {
    if lists_all or entry.outcome() != :correct { rows.append(entry_rows(mended, entry)) }
  }

  rows
}

fn repair_rows(street: Str, block: Str, repair: Repair) -> List<Row> {
  var rows = List<Row>()
  if repair.flip is some(flip) {
    side = if flip is :swap_from_and_to(some(only)) { only.name } else { "" }
    rows.push(Row { street, finding: title(flip), block, side })
  }

  for side in Side.all {
    range = repair.extension(side) else continue
    belongs = "{range.from} to {range.to}"
    rows.push(Row { street, finding: "extend range", block, side: side.name, belongs })
  }

  rows
}

table title(flip: Flip) -> Str {
  :reverse_line        => "reverse line"
  :swap_sides          => "swap sides"
  :swap_from_and_to(_) => "swap from and to"
}

// An ambiguous house has a row for each place that it's nearest to.
fn entry_rows(street: Street, entry: Entry) -> List<Row> {
  verdict = entry.finding.verdict
  homes = street.homes_of(entry.address.house.number)
    .map(((block, side)) => "{street.blocks[block].id} {side.name}")
  location.places_of(entry.finding.placement.position).spots.map(spot => Row {
    ..address_row(
      street.name,
      entry.address,
      verdicts.title(verdict),
      verdicts.title(entry.as_drawn),
    ),
    block: street.blocks[spot.block].id,
    side: spot.side?.name else "",
    nearest: location.exact(spot),
    belongs: homes.join(" or "),
    out_of_order_with: if verdict is :out_of_order(other) { other } else { none },
  })
}

fn address_row(street: Str, address: Address, finding: Str, as_drawn: Str) -> Row {
  Row { street, number: address.label, id: address.id, line: address.line, finding, as_drawn }
}
