import ./geometry { Point }
import ./helpers { Dot }
import ./verdicts { House }

type Name = oak | elm | nowhere
type Number = Int where 0 <= it <= 7
data Row { name: Name, is_upper_block: Bool, number: Number, at: Dot }

fn county(is_backward: Bool) -> Map<Text, Street> {
  var oak = helpers.street([[(-5, -3), (4, 0), (-2, 1)], [(-2, 1), (-2, 5)]])
  var elm = helpers.street([[(0, 0), (-5, 0)], [(0, 0), (3, 0), (3, 4)]])
  if is_backward {
    oak.blocks.reverse()
    elm.blocks.reverse()
  }

  Map.of_pairs([("oak", oak), ("elm", elm)])
}

fn addresses(rows: [Row]) -> List<Address> {
  List.filled_by(rows.size, line => {
    row = rows[line]
    house = House { number: row.number + 100 * Int(row.is_upper_block), point: row.at.point() }
    Address { line, id: "", label: "{house.number}", street: row.name.name, house }
  })
}

fn verdicts_by_line(corrections: Corrections) -> List<(Int, Text)> {
  known = corrections.streets.flat_map(
    checked => checked.entries.map(
      entry => (entry.address.line, "{entry.as_drawn} {entry.finding.verdict}")
    )
  )
  (known + corrections.unknown.map(address => (address.line, "unknown"))).sorted()
}

test "every address is accounted for once" (rows: List<Row>) {
  corrections = compile(county(false), addresses(rows))
  expect verdicts_by_line(corrections).map(pair => pair.0)
    == List.filled_by(rows.size, at => Int(at))
  expect Outcome.all.sum(outcome => corrections.count(outcome)) == rows.size
  expect corrections.unknown.size == rows.count(row => row.name == :nowhere)
}

test "the order of the rows changes no verdict" (rows: [Row; 40]) {
  forward = compile(county(false), addresses(rows))
  backward = compile(county(true), addresses(rows).reversed())
  expect verdicts_by_line(forward) == verdicts_by_line(backward)
}

fn blocks_to_reverse(rows: [Row]) -> List<Text> {
  compile(county(false), addresses(rows)).streets.flat_map(checked => {
    indexes = List.filled_by(checked.repairs.size, at => at)
    indexes.filter(at => not checked.repairs[at].is_empty()).map(at => checked.street.blocks[at].id)
  })
}

test "more units in a house never get another block reversed" (
  dots: [Dot; 16],
  more_units: [Number; 16],
) {
  // Each house has a number of its own, on one street.
  houses = List.filled_by(16, at => Row {
    name: :elm,
    is_upper_block: at >= 8,
    number: at % 8,
    at: dots[at],
  })

  var units = copy houses
  for at, house in houses { units.grow_by(more_units[at], house) }
  expect Set.of(blocks_to_reverse(houses)).has_all(Set.of(blocks_to_reverse(units)))
}

test "houses are listed by number, and then as they're written" {
  given = [(12, "12B"), (100, "100"), (12, "12A"), (2, "2")].map(((number, label)) => Address {
    line: 0,
    id: "",
    label,
    street: "oak",
    house: House { number, point: Point { x: 0, y: 0 } },
  })

  expect compile(county(false), given).streets[0].entries.map(entry => entry.address.label)
    == ["2", "12A", "12B", "100"]
}
