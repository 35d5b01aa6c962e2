// Places houses on their street by geometry alone. House numbers play no part, so they can't settle
// a tie in their own favor.
part placing_rules, proofs/placing

import ./geometry { Point, Radius, Segment }
import ./nearest { is_as_near }
import ./sides { Side }
import ./streets { Block, Street }

// How far along a block's line a place is: a segment's index, and then the foot on that segment.
// A corner is always the start of the segment after it, so equal places have equal stations.
pub type Station = (Int, i128)

// A place on the street, and the side of it that a house is on. `block` is an index.
pub data Spot { block: Size, side: Side?, station: Station, segment: Segment, foot: i128 }

// A house has one spot, unless its nearest ones conflict.
pub type Position = sure(Spot) | ambiguous(List<Spot>)

// `is_far` says that the house stands more than the radius from its street.
pub data Placement { position: Position, is_far: Bool }

// The house's one place, if it has just one.
pub fn Placement.spot(self) -> Spot? {
  if @position is :sure(spot) { spot } else { none }
}

// Whether no segment of any block is nearer to the house.
pub spec fn is_nearest(street: Street, segment: Segment, house: Point) -> Bool {
  every block in street.blocks {
    every other in block.line { is_as_near(segment, other, house) }
  }
}

// Whether some segment of the street joins `corner` to `arm`, in either direction.
pub spec fn has_arm(street: Street, corner: Point, arm: Point) -> Bool {
  any block in street.blocks {
    any other in block.line { other.joins(corner, arm) }
  }
}

// Whether the segment's nearest place is a corner from which the street leaves toward `turn`.
spec fn bends(street: Street, segment: Segment, house: Point, turn: Side) -> Bool {
  segment.nearest_end(house) is some(corner) and any arm: Point {
    has_arm(street, corner, arm) and sides.side_of_line(segment, arm) == turn
  }
}

// The house's side of one segment, with the whole street in view.
pub spec fn side_at(street: Street, segment: Segment, house: Point) -> Side? {
  opaque
  if house == segment.from or house == segment.to { return none }

  match (bends(street, segment, house, :left), bends(street, segment, house, :right)) {
    (true, false) => :right
    (false, true) => :left
    else => sides.side_of_line(segment, house)
  }
}

// The house's spot on one segment of one block.
pub spec fn spot_at(street: Street, block: Size, index: Size, house: Point) -> Spot {
  require block < street.blocks.size and index < street.blocks[block].line.size

  segment = street.blocks[block].line[index]
  foot = segment.foot(house)
  station: Station = if foot < segment.squared_length() { (index, foot) } else { (index + 1, 0) }
  Spot { block, side: side_at(street, segment, house), station, segment, foot }
}

// Whether this is the house's spot on a segment that's as near as any on its street.
pub spec fn is_nearest_spot(street: Street, house: Point, spot: Spot) -> Bool {
  opaque
  any block in 0..street.blocks.size {
    any index, segment in street.blocks[block].line {
      is_nearest(street, segment, house) and spot == spot_at(street, block, index, house)
    }
  }
}

// Whether these are the house's nearest spots, and all of them.
pub spec fn are_nearest_spots(street: Street, house: Point, spots: [Spot]) -> Bool {
  spots.size > 0 and every spot: Spot { spots.has(spot) == is_nearest_spot(street, house, spot) }
}

// A sure house is at a nearest spot, and no other would give it another block or side. An
// ambiguous one has all of its nearest spots.
pub spec fn is_placed(street: Street, house: Point, placement: Placement) -> Bool {
  opaque
  match placement.position {
    :sure(spot) => is_nearest_spot(street, house, spot) and every other: Spot {
      if is_nearest_spot(street, house, other) {
        other.block == spot.block and other.side == spot.side
      }
    }
    :ambiguous(spots) => are_nearest_spots(street, house, spots)
  }
}

// Whether two of the house's nearest spots would give it a different block, side or neighbors.
pub spec fn has_conflict(street: Street, houses: [Point], house: Point) -> Bool {
  opaque
  any a: Spot {
    any b: Spot {
      is_nearest_spot(street, house, a)
        and is_nearest_spot(street, house, b)
        and (a.block != b.block or a.side != b.side or are_parted(street, houses, house, a, b))
    }
  }
}

// Whether a house that stands elsewhere has a nearest spot on the same side, from `a` up to `b`.
spec fn are_parted(street: Street, houses: [Point], house: Point, a: Spot, b: Spot) -> Bool {
  a.station < b.station and any other in houses {
    other != house and any spot: Spot {
      is_nearest_spot(street, other, spot)
        and spot.block == a.block
        and spot.side == a.side
        and a.station <= spot.station <= b.station
    }
  }
}

// Whether there's a radius, and every segment of every block is more than that from the house.
pub spec fn is_too_far(street: Street, house: Point, radius: Radius?) -> Bool {
  opaque
  radius is some(limit) and every block in street.blocks { is_beyond(block.line, house, limit) }
}

pub spec fn is_beyond(line: [Segment], house: Point, radius: Radius) -> Bool {
  every segment in line { not segment.reaches(radius, house) }
}

// All of a street's segments in one list, with the block that each is in and its index there.
type Layout { segments: List<Segment>, origins: List<(Size, Size)> }

// Whether the layout has the street's segments in order, up to but not including the one at `end`.
spec fn is_laid_out(street: Street, layout: Layout, end: (Int, Int)) -> Bool {
  layout.segments.size == layout.origins.size
    and (every at, origin in layout.origins {
      origin < end
        and origin.0 < street.blocks.size
        and origin.1 < street.blocks[origin.0].line.size
        and street.blocks[origin.0].line[origin.1] == layout.segments[at]
    })
    and (every later in 0..layout.origins.size {
      every earlier in 0..later { layout.origins[earlier] < layout.origins[later] }
    })
    and every block in 0..street.blocks.size {
      every index in 0..street.blocks[block].line.size {
        if (block, index) < end { layout.origins.has((block, index)) }
      }
    }
}

// A house's spot, in a form that sorts along each side of each block.
data Mark { key: (Int, Int, Station), house: Point }

// Returns a placement for each house, in the same order. With no radius, none is far.
pub fn place(street: Street, houses: [Point], radius: Radius? = none) -> List<Placement> {
  claim result.size == houses.size
  claim every at, placement in result { is_placed(street, houses[at], placement) }
  claim every at, placement in result {
    (placement.position is :ambiguous(_)) == has_conflict(street, houses, houses[at])
  }

  claim every at, placement in result { placement.is_far == is_too_far(street, houses[at], radius) }

  layout = lay_out(street)
  spots = houses.map(house => nearest_spots(street, layout, house))
  marks = marks_of(houses, spots)
  placements = List.filled_by(houses.size, at => Placement {
    position: settle(spots[at], has_neighbor_between(spots[at], houses[at], marks)),
    is_far: is_far_from(spots[at][0], houses[at], radius),
  })

  prove every at, house in houses {
    has_conflict(street, houses, house)
      == (not agree(spots[at]) or has_mark_between(spots[at], house, marks))
  } by {
    marks_show_conflicts(street, houses, spots, marks, at)
  }

  prove every at, house in houses {
    is_too_far(street, house, radius) == is_far_from(spots[at][0], house, radius)
  } by {
    nearest_spot_shows_distance(street, house, spots[at][0], radius)
  }

  placements
}

// `spots` has a list for each house.
fn marks_of(houses: [Point], spots: [List<Spot>]) -> List<Mark> {
  require spots.size == houses.size

  claim are_sorted(result)
  claim every mark: Mark {
    result.has(mark) == is_mark(houses, spots, houses.size, mark)
  }

  var marks = List<Mark>()
  for at, house in houses {
    for done, spot in spots[at] {
      invariant every mark: Mark {
        marks.has(mark)
          == (is_mark(houses, spots, at, mark)
            or (mark.house == house and any n in 0..done { spots[at][n].key() == mark.key }))
      }

      marks.push(Mark { key: spot.key(), house })
    }
  }

  marks.sort_by(mark => mark.key)
  marks
}

fn lay_out(street: Street) -> Layout {
  claim is_laid_out(street, result, (street.blocks.size, 0))

  var layout = Layout { segments: [], origins: [] }
  for block_index, block in street.blocks {
    for index, segment in block.line {
      invariant is_laid_out(street, layout, (block_index, index))

      layout.segments.push(segment)
      layout.origins.push((block_index, index))
    }
  }

  layout
}

// Returns a spot on each of the nearest segments, in the order of the layout.
fn nearest_spots(street: Street, layout: Layout, house: Point) -> List<Spot> {
  proved require is_laid_out(street, layout, (street.blocks.size, 0))
  claim are_nearest_spots(street, house, result)
  claim follow_the_line(result)

  positions = nearest.nearest_segments(layout.segments, house)
  tied = positions.map(at => layout.segments[at])
  prove every at, segment in layout.segments {
    positions.has(at) == is_nearest(street, segment, house)
  } by {
    nearest_in_layout(street, layout, segment, house)
  }

  prove are_tied(street, house, tied) by {
    ties_are_complete(street, layout, house, positions, tied)
  }

  spots = positions.map(at => spot_on(street, layout.origins[at], house, tied))
  proof spots_are_complete(street, layout, house, positions, spots)
  proof spots_follow_the_line(street, layout, house, positions, spots)
  spots
}

// Whether these are the street's nearest segments, and all of them.
spec fn are_tied(street: Street, house: Point, tied: [Segment]) -> Bool {
  opaque
  every segment: Segment {
    tied.has(segment) == (street.has_segment(segment) and is_nearest(street, segment, house))
  }
}

fn spot_on(street: Street, origin: (Size, Size), house: Point, tied: [Segment]) -> Spot {
  claim if are_tied(street, house, tied) and is_nearest(street, result.segment, house) {
    result == spot_at(street, origin.0, origin.1, house)
  }

  (block, index) = origin
  segment = street.blocks[block].line[index]
  foot = segment.foot(house)
  is_at_end = foot == segment.squared_length()
  arms = if foot == 0 {
    arms_at(segment.from, tied)
  } else if is_at_end {
    arms_at(segment.to, tied)
  } else {
    List<Point>()
  }

  proof ties_give_the_side(street, segment, house, tied, arms)

  station: Station = if is_at_end { (index + 1, 0) } else { (index, foot) }
  Spot { block, side: sides.side_of_street(segment, house, arms), station, segment, foot }
}

// The far ends of the segments that meet at a corner, in whichever block. If a corner is nearest to
// a house, they are all among the tied segments.
fn arms_at(corner: Point, tied: [Segment]) -> List<Point> {
  claim every arm: Point {
    result.has(arm) == any other in tied { other.joins(corner, arm) }
  }

  tied.filter_map(segment => {
    if segment.from == corner {
      segment.to
    } else if segment.to == corner {
      segment.from
    } else {
      none
    }
  })
}

fn Spot.key(self) -> (Int, Int, Station) {
  (@block, if @side is some(side) { Int(side) } else { -1 }, @station)
}

// Inside a bend, two places on one side can be equally near. They only give the house a different
// turn in the order if another stands at or between them. Points stacked on it don't count.
fn has_neighbor_between(spots: [Spot], house: Point, marks: [Mark]) -> Bool {
  claim if are_sorted(marks) { result == has_mark_between(spots, house, marks) }

  (first, last) = (spots[0].key(), spots[spots.size - 1].key())
  if first >= last { return false }

  start = marks.partition_point(mark => mark.key < first)
  end = marks.partition_point(mark => mark.key <= last)
  marks[start..end].any(mark => mark.house != house)
}

fn is_far_from(spot: Spot, house: Point, radius: Radius?) -> Bool {
  radius is some(limit) and not spot.segment.is_within(limit, house)
}

spec fn agree(spots: [Spot]) -> Bool {
  every a in spots {
    every b in spots { a.block == b.block and a.side == b.side }
  }
}

fn settle(spots: [Spot], has_neighbor_between: Bool) -> Position {
  require spots.size > 0

  claim (result is :sure(_)) == (agree(spots) and not has_neighbor_between)
  claim if result is :sure(spot) { spots.has(spot) }
  claim if result is :ambiguous(all) { all == spots }

  first = spots[0]
  is_conflict = spots.any(spot => spot.block != first.block or spot.side != first.side)
  if is_conflict or has_neighbor_between { :ambiguous(copy spots) } else { :sure(first) }
}
