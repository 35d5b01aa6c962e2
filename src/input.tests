const street_header = "street,block,left_from,left_to,right_from,right_to,line\n"

fn street_problem(rows: Str) -> Text {
  _ = read_streets("{street_header}{rows}") catch e { return "{e.line}: {e.message}" }
  "none"
}

fn address_problem(text: Str) -> Text {
  _ = read_addresses(text) catch e { return "{e.line}: {e.message}" }
  "none"
}

test "blocks are grouped by name, whatever its case and spacing" {
  rows = `Oak St,a,1,99,,,"0 0, 5 0"` + "\n" + ` OAK  st ,b,0,0,98,0,"LineString(5 0,9 -2, 9 9)"`
  read = read_streets("{street_header}{rows}\n,,,,,,\n")
  expect read.keys() == ["oak st"]

  oak = read.get("oak st") else panic("it's the only key")
  expect oak.name == "Oak St"
  expect oak.blocks[0].left == Range { from: 1, to: 99 } and oak.blocks[0].right is none
  expect oak.blocks[1].left is none and oak.blocks[1].right == Range { from: 98, to: 0 }
  expect oak.blocks[1].line.map(segment => (segment.to.x, segment.to.y)) == [(9, -2), (9, 9)]
}

test "case is ignored beyond ASCII too, but an abbreviation is another name" {
  expect street_key("CAÑON  Road") == street_key("cañon road")
  expect street_key("Oak St") != street_key("Oak Street")
}

test "a street isn't split by the kind of space in its name" {
  space = each("\t", "\u{a0}", " \u{a0}", "\u{2009}", "\u{202f}", "\u{3000}")
  rows = "Oak St,a,1,99,,,\"0 0, 5 0\"\nOak{space}St,b,101,199,,,\"5 0, 9 0\""
  expect read_streets("{street_header}{rows}").keys() == ["oak st"]
  expect read_addresses("number,street,x,y\n1,Oak{space}St,0,0")[0].key() == "oak st"
}

test "any kind of space will do in a header, a house number or a line" {
  space = each("  ", "\u{a0}", "\u{3000}")
  rows = "P1,12{space}1/2,Oak,0,0\nP2,14{space}B,Oak,0,0"
  addresses = read_addresses("id{space},number,street,x,y\n{rows}")
  expect addresses.map(address => "{address.id} {address.house.number}") == ["P1 12", "P2 14"]
  expect street_problem("Oak,a,,,,,\"LINESTRING{space}(0{space}0,{space}5 0)\"") == "none"
}

test "columns may be in any order, with others among them" {
  house = House { number: 12, point: Point { x: 3, y: -4 } }
  expect read_addresses("\u{feff}Y, X ,owner,Street,Number\r\n-4, 3,Ann,Oak,12A\r\n")
    == [Address { line: 2, id: "", label: "12A", street: "Oak", house }]
}

test "columns that aren't read may share a name" {
  names = each("note,note", "Name,NAME", " , ")
  expect address_problem("number,street,x,y,{names}\n1,Oak,0,0,a,b") == "none"
}

test "a blank row is skipped, however many cells it has" {
  blank = each(" ", ",", ",,,,,,,,")
  expect address_problem("number,street,x,y\n1,Oak,0,0\n{blank}\n") == "none"
  expect address_problem("{blank}\nnumber,street,x,y\n1,Oak,0,0\n") == "none"
  expect street_problem("{blank}\n") == "none"
}

type Few = Int where 0 <= it <= 7

const other_names: List<Text> = ["", " ", "note", "Note", "NOTE ", "x2", "block", "BLOCK"]
const blank_cells: List<Text> = ["", "", " ", "\t", "\u{a0}", "\"\"", "\" \"", "  "]

// A column is a position and a name. A blank row is a position, a width and what its cells hold.
test "other columns and blank rows change nothing but the line numbers" (
  columns: List<(Few, Few)>,
  blanks: List<(Few, Few, Few)>,
) {
  var rows: List<List<Text>> = [
    ["id", "number", "street", "x", "y"],
    ["P1", "12A", "Oak", "3", "-4"],
    ["", "7", "Elm", "5", "6"],
  ]
  plain = read_addresses(rows.map(row => row.join(",")).join("\n"))

  for (position, name) in columns {
    for at in 0..rows.size {
      rows[at].insert(position % (rows[at].size + 1), if at == 0 { other_names[name] } else { "9" })
    }
  }

  var lines = rows.map(row => row.join(","))
  for (position, width, filler) in blanks {
    lines.insert(position % (lines.size + 1), List.filled(width, blank_cells[filler]).join(","))
  }

  expect read_addresses(lines.join("\n")) == plain.map(address => Address {
    ..address,
    line: 1 + (lines.find(rows[address.line - 1].join(",")) else panic("no row was removed")),
  })
}

test "a column that's read can't be there twice, and a row has to fit the header" {
  name = each("id", "Number", " x")
  expect address_problem("id,number,street,x,y,{name}\n") == "1: two columns have the same name"
  expect address_problem("number,street,x,y,note\n{each("1,Oak,0,0", "1,Oak,0,0,5,a")}")
    == "2: a row has a different number of cells than the header"
}

test "house numbers" {
  expect parse_label(each("12", "012", "12A", "12 b", "12 1/2")) == 12
}

test "what isn't a house number" {
  expect parse_label(
    each("A", "-12", "+12", "12.5", "12-14", "1e3", "1 2", "12é", "9999999999999999999")
  ) is none
}

test "a bad street is refused with its line" {
  expect street_problem(`Oak,a,1,,,,"0 0, 1 1"`) == "2: left_to: the cell is empty"
  expect street_problem(`Oak,a,,,-2,8,"0 0, 1 1"`)
    == `2: right_from: expected a house number, but found "-2"`
  expect street_problem(`Oak,a,,,,,"1 1, 1 1"`) == "2: line: expected at least two different points"
  expect street_problem(`Oak,a,,,,,"0 0 7, 1 1 7"`)
    == `2: line: expected a point as "x y", but found "0 0 7"`
  expect street_problem("Oak,a,,,,,\"0 0, 1 1\"\noak,a,,,,,\"1 1, 2 2\"")
    == "3: oak already has a block a"
  expect street_problem("Oak,a,,,,,0 0, 1 1").starts_with("2: ")
}

test "a bad address is refused with its line" {
  expect address_problem("") == `1: the header has no column "number"`
  expect address_problem("number,street,x\n") == `1: the header has no column "y"`
  expect address_problem("number,street,x,y\n1,,0,0") == "2: street: the cell is empty"
  expect address_problem("number,street,x,y\n12-14,Oak,0,0")
    == `2: number: expected a house number such as 12, 12A or 12 1/2, but found "12-14"`

  value = each("1.5", "1000000000000000000", "-1000000000000000000")
  expect address_problem("number,street,x,y\n1,Oak,0,0\n\n3,Oak,0,{value}")
    == "4: y: expected a whole number of up to 18 digits, but found \"{value}\""
}

test "damaged files are read or refused, without a panic" (position: u8, byte: u8) {
  var text = copy "{street_header}Oak,a,1,9,2,8,\"LINESTRING (0 0, 5 -1)\"\n".bytes
  text[Int(position) % text.size] = byte
  _ = read_streets(text.utf8_lossy()) catch e {
    expect e.line >= 1
    return
  }
}
