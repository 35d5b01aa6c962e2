import ./repairs { Flip }
import ./streets { Range }

const header = "street,block,left_from,left_to,right_from,right_to,line\n"

// Makes the repair in each block whose id is "a".
fn after(text: Str, repair: Repair) -> Text {
  streets = input.read_streets(text).map((_, street) => Checked {
    street,
    repairs: street.blocks.map(block => if block.id == "a" { repair } else { Repair {} }),
    entries: [],
  })

  with_repairs(text, streets)
}

fn row_after(row: Str, repair: Repair) -> Text {
  after("{header}{row}", repair).trim_prefix(header)
}

test "a reversed line keeps every point as it's written, and any LINESTRING" {
  reverse_line = Repair { flip: :reverse_line }
  expect row_after(`Oak,a,1,9,,,"0 0,0 0,  +5 007, 9 -0"`, reverse_line)
    == `Oak,a,1,9,,,"9 -0, +5 007, 0 0, 0 0"`
  expect row_after(`Oak,a,1,9,,," LineString( 0 0, 5 0 ) "`, reverse_line)
    == `Oak,a,1,9,,," LineString( 5 0, 0 0 ) "`
}

test "a swap moves cells as they're written" {
  row = `Oak,a,001, 9,0,00,"0 0,5 0"`
  expect row_after(row, Repair { flip: :swap_sides }) == `Oak,a,0,00,001, 9,"0 0,5 0"`
  expect row_after(row, Repair { flip: :swap_from_and_to(none) }) == `Oak,a, 9,001,0,00,"0 0,5 0"`
  expect row_after(`Oak,a,1,9,8,2,"0 0,5 0"`, Repair { flip: :swap_from_and_to(:right) })
    == `Oak,a,1,9,2,8,"0 0,5 0"`
}

test "an extension follows a flip, and rewrites only the end that moves" {
  repair = Repair { flip: :swap_sides, right: Range { from: 1, to: 15 } }
  expect row_after(`Oak,a,001, 09 ,,,"0 0,5 0"`, repair) == `Oak,a,,,001, 15 ,"0 0,5 0"`
}

type Filler = Int where 0 <= it <= 5

const blank_rows: List<Text> = ["", "\n", "\r\n", " \n", ",,\r\n", "\"\"\n\n"]
const notes: List<Text> = ["", "\"\"", " é ", "\"a,\"\"b\"\"\"", "\"two\r\n\nlines\"", "=1+1"]

test "all else is copied byte for byte" (
  has_mark: Bool,
  rows: [(Filler, Filler, Bool); 4],
  last_blank: Filler?,
  flip: Flip?,
) {
  repaired_row = match flip {
    none => `"0 0, 5 0",a,1,9,2,8`
    some(:reverse_line) => `"5 0, 0 0",a,1,9,2,8`
    some(:swap_sides) => `"0 0, 5 0",a,2,8,1,9`
    some(:swap_from_and_to(none)) => `"0 0, 5 0",a,9,1,8,2`
    some(:swap_from_and_to(some(:left))) => `"0 0, 5 0",a,9,1,2,8`
    some(:swap_from_and_to(some(:right))) => `"0 0, 5 0",a,1,9,8,2`
  }

  texts = [`"0 0, 5 0",a,1,9,2,8`, repaired_row].map(own => {
    cells = [
      "LINE, block,left_from,left_to,right_from,right_to,\"Street\"",
      `"5 0,9 0","b",011,19,0,0,Oak St`,
      "{own},OAK  st",
      "{own},Elm",
    ]
    var text = if has_mark { "\u{feff}" } else { "" }
    for at, (blank, note, is_crlf) in rows {
      text += "{blank_rows[blank]}{notes[note]},{cells[at]}"
      if at < 3 or last_blank is not none {
        text += if is_crlf { "\r\n" } else { "\n" }
      }
    }

    if last_blank is some(blank) { text + blank_rows[blank] } else { text }
  })

  expect after(texts[0], Repair { flip }) == texts[1]
}
