// Places houses on their street by geometry alone. House numbers play no part, so they can't settle
// a tie in their own favor.
import ./geometry { Point, Segment }
import ./nearest { is_as_near }
import ./sides { Side }
import ./streets { Street }

// How far along a block's line a place is: a segment's index, and then the foot on that segment.
// A corner is always the start of the segment after it, so equal places have equal stations.
pub type Station = (Int, i128)

// A place on the street, and the side of it that a house is on. `block` is an index.
pub data Spot { block: Size, side: Side?, station: Station, segment: Segment, foot: i128 }

pub type Placement = sure(Spot) | ambiguous(List<Spot>)

// Both segments of a corner give a spot, which is only worth showing once.
pub fn Placement.distinct_spots(self) -> List<Spot> {
  match self {
    :sure(spot) => [spot]
    :ambiguous(spots) => {
      var distinct = copy spots
      distinct.dedup_by(spot => (spot.block, spot.side, spot.station))
      distinct
    }
  }
}

// All of a street's segments in one list, with the block that each is in and its index there.
type Layout { segments: List<Segment>, origins: List<(Size, Size)> }

// A house's spot, in a form that sorts along each side of each block.
data Mark { key: (Int, Int, Station), house: Point }

// Returns a placement for each house, in the same order.
pub fn place(street: Street, houses: [Point]) -> List<Placement> {
  claim result.size == houses.size

  layout = lay_out(street)
  spots = houses.map(house => nearest_spots(layout, house))

  var marks = List<Mark>()
  for at, house in houses {
    for spot in spots[at] { marks.push(Mark { key: spot.key(), house }) }
  }

  marks.sort_by(mark => mark.key)
  List.filled_by(
    houses.size,
    at => settle(spots[at], has_neighbor_between(spots[at], houses[at], marks)),
  )
}

fn lay_out(street: Street) -> Layout {
  var layout = Layout { segments: [], origins: [] }
  for block_index, block in street.blocks {
    for index, segment in block.line {
      layout.segments.push(segment)
      layout.origins.push((block_index, index))
    }
  }

  layout
}

// Returns a spot on each of the nearest segments, in the order of the layout.
fn nearest_spots(layout: Layout, house: Point) -> List<Spot> {
  positions = nearest.nearest_segments(layout.segments, house)
  tied = positions.map(at => layout.segments[at])
  positions.map(at => spot_on(layout.segments[at], layout.origins[at], house, tied))
}

fn spot_on(segment: Segment, origin: (Size, Size), house: Point, tied: [Segment]) -> Spot {
  (block, index) = origin
  foot = segment.foot(house)
  is_at_end = foot == segment.squared_length()
  arms = if foot == 0 {
    arms_at(segment.from, tied)
  } else if is_at_end {
    arms_at(segment.to, tied)
  } else {
    List<Point>()
  }

  station: Station = if is_at_end { (index + 1, 0) } else { (index, foot) }
  Spot { block, side: sides.side_of_street(segment, house, arms), station, segment, foot }
}

// The far ends of the segments that meet at a corner, in whichever block. If a corner is nearest to
// a house, they are all among the tied segments.
fn arms_at(corner: Point, tied: [Segment]) -> List<Point> {
  tied.filter_map(segment => {
    if segment.from == corner {
      segment.to
    } else if segment.to == corner {
      segment.from
    } else {
      none
    }
  })
}

fn Spot.key(self) -> (Int, Int, Station) {
  (@block, if @side is some(side) { Int(side) } else { -1 }, @station)
}

// Inside a bend, two places on one side can be equally near. They only give the house a different
// turn in the order if another stands at or between them. Points stacked on it don't count.
fn has_neighbor_between(spots: [Spot], house: Point, marks: [Mark]) -> Bool {
  (first, last) = (spots[0].key(), spots[spots.size - 1].key())
  if first >= last { return false }

  start = marks.partition_point(mark => mark.key < first)
  end = marks.partition_point(mark => mark.key <= last)
  marks[start..end].any(mark => mark.house != house)
}

fn settle(spots: [Spot], has_neighbor_between: Bool) -> Placement {
  require spots.size > 0

  spec agree = every a in spots {
    every b in spots { a.block == b.block and a.side == b.side }
  }

  claim (result is :sure(_)) == (agree and not has_neighbor_between)
  claim if result is :sure(spot) { spots.has(spot) }
  claim if result is :ambiguous(all) { all == spots }

  first = spots[0]
  is_conflict = spots.any(spot => spot.block != first.block or spot.side != first.side)
  if is_conflict or has_neighbor_between { :ambiguous(copy spots) } else { :sure(first) }
}
