// Reads the two CSV files. A row that can't be read stops the run, since checking part of a street
// would blame the wrong houses.
import csv
import unicode
import ./geometry { Coordinate, Point }
import ./streets { Block, HouseNumber, Line, Range, Street }
import ./verdicts { House }

pub data BadInput { line: Int, message: Text }

// `label` is the number as it was written, such as 12A, and `id` is empty if there is none.
pub data Address { line: Int, id: Text, label: Text, street: Text, house: House }

// Names match whatever their case and spacing.
pub fn street_key(name: Str) -> Text { unicode.words(unicode.name_key(name)).join(" ") }

pub fn Address.key(self) -> Text { street_key(@street) }

const street_columns: List<Text> = [
  "street", "block", "left_from", "left_to", "right_from", "right_to", "line",
]

const address_columns: List<Text> = ["number", "street", "x", "y"]

// Returns the streets by their keys.
pub fn read_streets(text: Str) -> Map<Text, Street> {
  claim if succeeds {
    every _, street in result { street.has_distinct_ids() }
  }

  var by_key = Map<Text, Street>(), seen = Set<(Text, Text)>()
  each_street_row(text, row => {
    invariant every known, street in by_key {
      street.has_distinct_ids() and every earlier in street.blocks { seen.has((known, earlier.id)) }
    }

    name = required(row, "street")
    key = street_key(name)
    block = Block {
      id: required(row, "block"),
      left: read_range(row, "left_from", "left_to"),
      right: read_range(row, "right_from", "right_to"),
      line: read_line(row),
    }

    if not seen.add((key, block.id)) { fail bad(row, "{name} already has a block {block.id}") }

    if edit by_key.get(key) is some(street) {
      street.blocks.push(block)
    } else {
      by_key[key] = Street { name, blocks: [block] }
    }
  })

  by_key
}

pub fn read_addresses(text: Str) -> List<Address> {
  var addresses = List<Address>()
  each_row(text, address_columns, ["id"], row => {
    label = required(row, "number")
    number = parse_label(label) else fail bad(
      row,
      "number: expected a house number such as 12, 12A or 12 1/2, but found \"{label}\"",
    )
    point = Point {
      x: read_coordinate(row, "x", required(row, "x")),
      y: read_coordinate(row, "y", required(row, "y")),
    }

    addresses.push(Address {
      line: row.line,
      id: cell(row, "id"),
      label,
      street: required(row, "street"),
      house: House { number, point },
    })
  })

  addresses
}

// `number` is the row's in a spreadsheet, where a cell may span lines. `positions` says which cell
// has each of the columns that are read.
pub data Row { line: Int, number: Size, cells: [Text], positions: read Map<Text, Size> }

pub fn each_street_row(text: Str, handle: fn(Row) fails BadInput) {
  each_row(text, street_columns, [], handle)
}

// `csv.named_reader` won't do, since it refuses a repeated name even among the columns that are
// ignored, and a blank row that isn't as wide as the header.
fn each_row(text: Str, needed: [Text], optional: [Text], handle: fn(Row) fails BadInput) {
  {
    var reader = csv.reader(text, ',')
    header = if next_filled(edit reader) { copy reader.row } else { List<Text>() }
    positions = find_columns(header, reader.line, needed, optional)
    while next_filled(edit reader) {
      if reader.row.size != header.size {
        fail csv.ParseError { line: reader.line, kind: :wrong_cell_count }
      }

      handle(Row { line: reader.line, number: reader.row_number, cells: reader.row, positions })
    }
  } catch csv.ParseError(e) {
    fail BadInput { line: e.line, message: "{e.kind.message()}" }
  }
}

fn find_columns(header: [Text], line: Size, needed: [Text], optional: [Text]) -> Map<Text, Size> {
  var positions = Map<Text, Size>()
  for at, written in header {
    name = unicode.trim(written).lower_ascii()
    if not needed.has(name) and not optional.has(name) { continue }
    if positions.has(name) { fail csv.ParseError { line, kind: :duplicate_column } }
    positions[name] = at
  }

  for name in needed {
    if not positions.has(name) {
      fail BadInput { line, message: "the header has no column \"{name}\"" }
    }
  }

  positions
}

// Moves to the next row that isn't blank. Spreadsheets leave rows of empty cells at the end.
fn next_filled(edit reader: csv.Reader) -> Bool {
  while reader.next() {
    if reader.row.any(value => not value.is_blank()) { return true }
  }

  false
}

fn bad(row: Row, message: Str) -> BadInput { BadInput { line: row.line, message } }

// A column that the file doesn't have is empty.
pub fn cell(row: Row, column: Str) -> Text {
  at = row.positions.get(column) else return ""
  unicode.trim(row.cells[at])
}

fn required(row: Row, column: Str) -> Text {
  value = cell(row, column)
  if value.is_empty() { fail bad(row, "{column}: the cell is empty") }
  value
}

fn parse_number(digits: Str) -> HouseNumber? {
  if not digits.bytes.all(byte => byte.is_digit()) { return none }
  HouseNumber.of(try digits.to_int())
}

fn parse_label(label: Str) -> HouseNumber? {
  if unicode.words(label) is [whole, "1/2"] { return parse_number(whole) }
  has_letter = label.bytes.last() is some(last) and last.is_letter()
  parse_number(if has_letter { unicode.trim(label[..label.size - 1]) } else { label })
}

// Dispatch records mark a side with no houses by two empty cells, or by two zeros.
fn read_range(row: Row, from_column: Str, to_column: Str) -> Range? {
  if cell(row, from_column).is_empty() and cell(row, to_column).is_empty() { return none }

  range = Range { from: read_range_end(row, from_column), to: read_range_end(row, to_column) }
  if range.from == 0 and range.to == 0 { none } else { range }
}

fn read_range_end(row: Row, column: Str) -> HouseNumber {
  value = required(row, column)
  parse_number(value) else fail bad(row, "{column}: expected a house number, but found \"{value}\"")
}

fn read_coordinate(row: Row, column: Str, value: Str) -> Coordinate {
  if value.to_int() is some(number) and Coordinate.of(number) is some(coordinate) {
    return coordinate
  }

  fail bad(row, "{column}: expected a whole number of up to 18 digits, but found \"{value}\"")
}

// Reads "0 0, 10 5", by itself or as WKT, which is "LINESTRING (0 0, 10 5)".
fn read_line(row: Row) -> Line {
  value = required(row, "line")
  var points = List<Point>()
  for pair in points_in(value).split(',') {
    words = unicode.words(pair)
    [x, y] = words
      else fail bad(row, "line: expected a point as \"x y\", but found \"{unicode.trim(pair)}\"")
    points.push(Point { x: read_coordinate(row, "line", x), y: read_coordinate(row, "line", y) })
  }

  streets.line_through(points) else fail bad(row, "line: expected at least two different points")
}

// The list of points in a line's trimmed cell.
pub fn points_in(value: Str) -> Str { inside_linestring(value) else value }

fn inside_linestring(value: Str) -> Str? {
  (keyword, rest) = value.cut('(')
  if not unicode.trim(keyword).equals_no_case_ascii("linestring") { return none }
  (try rest).strip_suffix(")")
}
