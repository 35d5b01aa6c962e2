// Makes streets and their houses from generated values. Each kind of street is aimed at a rule, and
// its numbers are few, so that they often meet.
import ../geometry { Point }
import ../helpers { Dot }
import ../repairs { Flip }
import ../streets { Block, Range, Street }
import ../verdicts { House }

pub type SmallRadius = Int where 0 <= it <= 3
pub type Hundreds = Int where 0 <= it <= 2
type Low = Int where 1 <= it <= 6
type Number = Int where 0 <= it <= 24

// Some of the houses moved twice as far from the x axis, so that a radius of 1 leaves them out.
pub fn set_back(houses: [House], is_moved: [Bool]) -> List<House> {
  List.filled_by(houses.size, at => {
    (number, point) = (houses[at].number, houses[at].point)
    House { number, point: Point { ..point, y: point.y * (1 + Int(is_moved[at])) } }
  })
}

// A house that stands anywhere on a small grid.
pub data Scattered { hundreds: Hundreds, number: Low, at: Dot }

// Three lines that cross and touch. A dot beyond the grid keeps each from being a single point.
pub fn tangle(lines: [[Dot; 2]; 3], drawn: [Scattered]) -> (Street, List<House>) {
  blocks = List.filled_by(3, at => helpers.block(at, [
    lines[at][0].point(),
    lines[at][1].point(),
    Point { x: 6, y: 4 * at - 4 },
  ]))
  houses = drawn.map(it => House { number: it.hundreds * 100 + it.number, point: it.at.point() })
  (Street { name: "Oak", blocks }, houses)
}

// A block that leaves one junction, passes through another and ends at a third.
pub data Lane { junctions: [Low; 3], hundreds: Hundreds, houses: [(Low, Bool)?; 3] }

pub fn of_lanes(lanes: [Lane; 6]) -> (Street, List<House>) {
  var blocks = List<Block>(), houses = List<House>()
  for at, lane in lanes {
    // Its houses stand along a stretch of its own.
    (x, [from, through, to]) = (100 * at, lane.junctions)
    line = helpers.points([(from, 0), (through, 0), (x, 900), (x + 50, 900), (to, 0)])
    blocks.push(helpers.block(lane.hundreds, line))
    for place, house in lane.houses {
      (number, is_left) = house else continue
      houses += helpers.houses([
        (lane.hundreds * 100 + number, x + 20 + place, if is_left { 901 } else { 899 }),
      ])
    }
  }

  (Street { name: "Oak", blocks }, houses)
}

type Offset = Int where -1 <= it <= 1

// A straight block, which may be drawn backward or stop short of the next. Each house has a number,
// a place along it and a side.
pub data Stretch {
  left: (Number, Number)?,
  right: (Number, Number)?,
  is_backward: Bool,
  is_short: Bool,
  houses: [(Number, Low, Offset); 8],
}

pub fn of_stretches(stretches: [Stretch; 3]) -> (Street, List<House>) {
  var blocks = List<Block>(), houses = List<House>()
  for at, stretch in stretches {
    var line = helpers.points([(10 * at, 0), (10 * at + if stretch.is_short { 9 } else { 10 }, 0)])
    if stretch.is_backward { line.reverse() }
    blocks.push(Block {
      ..helpers.block(at, line),
      left: stretch.left.map(((from, to)) => Range { from, to }),
      right: stretch.right.map(((from, to)) => Range { from, to }),
    })

    for (number, place, y) in stretch.houses {
      houses += helpers.houses([(number, 10 * at + place, y)])
    }
  }

  (Street { name: "Oak", blocks }, houses)
}

type Step = Int where 0 <= it <= 3
type HouseIndex = Int where 0 <= it <= 3

// A side's four houses rise along it in steps. Its range runs from one of them to another.
pub data ShortSide {
  first: Number,
  steps: [Step; 4],
  ends: (HouseIndex, HouseIndex),
  stray: (Number, Low)?,
}

// Each block has two such sides, and may then be flipped.
pub fn of_short_sides(drawn: [([ShortSide; 2], Flip?); 3]) -> (Street, List<House>) {
  var blocks = List<Block>(), houses = List<House>()
  for at, (both, flip) in drawn {
    var ranges = List<Range>()
    for parity, side in both {
      numbers =
        List.filled_by(4, n => 2 * (10 * at + side.first + side.steps[..n + 1].sum()) + parity)
      ranges.push(Range {
        from: numbers[min(side.ends.0, side.ends.1)],
        to: numbers[max(side.ends.0, side.ends.1)],
      })

      y = 1 - 2 * parity
      for n, number in numbers { houses += helpers.houses([(number, 10 * at + 2 * n + 1, y)]) }
      if side.stray is some((number, place)) {
        houses += helpers.houses([(3 * number, 10 * at + place, y)])
      }
    }

    sound = helpers.block(at, helpers.points([(10 * at, 0), (10 * at + 10, 0)]))
    blocks.push(repairs.flipped(Block { ..sound, left: ranges[0], right: ranges[1] }, flip))
  }

  (Street { name: "Oak", blocks }, houses)
}

type Junction = Int where 0 <= it <= 3

// A block between two junctions. It has a house on the wrong side for each range that it has.
pub data Link { junctions: (Junction, Junction), left: (Low, Low)?, right: (Low, Low)? }

pub fn of_links(links: [Link; 4]) -> (Street, List<House>) {
  var blocks = List<Block>(), houses = List<House>()
  for at, link in links {
    (x, (start, end)) = (100 * at, link.junctions)
    line = helpers.points([(start, 0), (x, 900), (x + 50, 900), (end, 0)])
    left = link.left.map(((from, to)) => Range { from: 2 * from + 1, to: 2 * to + 1 })
    right = link.right.map(((from, to)) => Range { from: 2 * from, to: 2 * to })
    blocks.push(Block { ..helpers.block(at, line), left, right })
    if left is some(range) { houses += helpers.houses([(range.from, x + 20, 899)]) }
    if right is some(range) { houses += helpers.houses([(range.to, x + 20, 901)]) }
  }

  (Street { name: "Oak", blocks }, houses)
}

pub type Mistake = no_mistake | line_backward | sides_swapped
pub type RoadLength = Int where 2 <= it <= 5

// A block of a road whose numbers rise to the east. Its record may rightly start at either end.
pub data CountryBlock { starts_in_the_east: Bool, mistake: Mistake, odd_at: Low, even_at: Low }

// `sound` is what the road really is, and `faulty` is its record, with the mistakes.
pub data CountryRoad { sound: Street, faulty: Street, houses: List<House> }

pub fn country_road(drawn: [CountryBlock]) -> CountryRoad {
  var sound = List<Block>(), faulty = List<Block>(), houses = List<House>()
  for at, it in drawn {
    var block = helpers.block(at, helpers.points([(10 * at, 0), (10 * at + 10, 0)]))
    if it.starts_in_the_east {
      (left, right) = (block.right?.reversed(), block.left?.reversed())
      block = Block { ..block.reversed(), left, right }
    }

    sound.push(block)
    faulty.push(match it.mistake {
      :no_mistake => block
      :line_backward => block.reversed()
      :sides_swapped => Block { ..block, left: block.right, right: block.left }
    })

    houses += helpers.houses([
      (100 * at + 10 * it.odd_at + 1, 10 * at + it.odd_at, 1),
      (100 * at + 10 * it.even_at, 10 * at + it.even_at, -1),
    ])
  }

  CountryRoad {
    sound: Street { name: "Oak", blocks: sound },
    faulty: Street { name: "Oak", blocks: faulty },
    houses,
  }
}
