// Makes the repairs in the text of the streets file. It moves what's written there and doesn't
// print the streets afresh, since reading them drops other columns, spellings and repeated points.
import csv
import unicode
import ./corrections { Checked }
import ./input { Row, street_key }
import ./repairs { Repair }
import ./sides { Side }
import ./streets { HouseNumber, Street }

// `text` is what the streets were read from.
pub fn with_repairs(text: Str, streets: [Checked]) -> Text {
  claim input.read_streets(result) returns _
  claim every checked in streets { has_mended(input.read_streets(result), checked) }

  rewritten = rewrite(text, streets) catch _ { panic("the text has been read before") }
  read_back = input.read_streets(rewritten) catch _ { panic("a repaired row is still valid") }
  if not streets.all(checked => has_mended(read_back, checked)) {
    panic("the repaired file has the streets that the list describes")
  }

  rewritten
}

pub fn has_mended(by_key: Map<Text, Street>, checked: Checked) -> Bool {
  by_key.get(street_key(checked.street.name)) == checked.mended()
}

fn rewrite(text: Str, streets: [Checked]) -> Text {
  var by_block = Map<(Text, Text), Repair>()
  for checked in streets {
    key = street_key(checked.street.name)
    for at, block in checked.street.blocks { by_block[(key, block.id)] = checked.repairs[at] }
  }

  var changes = List<csv.Change>()
  input.each_street_row(text, row => {
    repair =
      by_block.get((street_key(input.cell(row, "street")), input.cell(row, "block"))) else return
    for column, value in repaired_cells(row, repair) {
      if value != row.cells[column] { changes.push(:set(row.number, column, value)) }
    }
  })

  csv.with_changes(text, csv.Writer.for_programs(','), changes)
}

fn repaired_cells(row: Row, repair: Repair) -> List<Text> {
  var cells = copy row.cells
  if repair.flip is some(flip) {
    match flip {
      :reverse_line => {
        at = row.positions["line"]
        cells[at] = reversed_line(row.cells[at])
      }
      :swap_sides => {
        (left, right) = (range_columns(row, :left), range_columns(row, :right))
        cells.swap(left.0, right.0)
        cells.swap(left.1, right.1)
      }
      :swap_from_and_to(only) => for side in Side.all {
        (from, to) = range_columns(row, side)
        if only != side.opposite() and number_in(cells[from]) != number_in(cells[to]) {
          cells.swap(from, to)
        }
      }
    }
  }

  for side in Side.all {
    range = repair.extension(side) else continue
    (from, to) = range_columns(row, side)
    set_number(edit cells[from], range.from)
    set_number(edit cells[to], range.to)
  }

  cells
}

// The positions of a side's from and to.
fn range_columns(row: Row, side: Side) -> (Size, Size) {
  (row.positions["{side.name}_from"], row.positions["{side.name}_to"])
}

fn number_in(cell: Str) -> Int? { unicode.trim(cell).to_int() }

fn set_number(edit cell: Text, number: HouseNumber) {
  if number_in(cell) != number { cell = cell.replace(unicode.trim(cell), "{number}") }
}

// The points are listed backward, and whatever is around them stays.
fn reversed_line(cell: Str) -> Text {
  points = unicode.trim(input.points_in(unicode.trim(cell)))
  cell.replace(points, points.split(',').map(point => unicode.trim(point)).reversed().join(", "))
}
