// Left and right, as seen by someone who walks a street's line from its first point to its last.
import ./geometry { Point, Segment }

pub type Side = left | right

pub fn Side.opposite(self) -> Side {
  claim result != self

  if self == :left { :right } else { :left }
}

// Which side of the segment's line `point` is on. It has none if it's on that line.
pub fn side_of_line(segment: Segment, point: Point) -> Side? {
  area = geometry.cross(segment.from, segment.to, point)
  if area > 0 { :left } else if area < 0 { :right } else { none }
}

// Which side of the street `house` is on, if the street's nearest place is on `segment`. Where that
// place is a corner, `arms` has the far ends of the segments that meet there.
//
// A corner is only ever nearest to a house outside the bend. Past a sharp one, the segment's own
// line swings across the house and gives the wrong side, so the turn decides instead.
pub fn side_of_street(segment: Segment, house: Point, arms: [Point]) -> Side? {
  if house == segment.from or house == segment.to { return none }

  bends_left = arms.any(arm => side_of_line(segment, arm) == :left)
  bends_right = arms.any(arm => side_of_line(segment, arm) == :right)
  if bends_left == bends_right { return side_of_line(segment, house) }
  if bends_left { :right } else { :left }
}

// Beside a straight stretch, a house is on the left if it's some way along the line from the
// segment's start, and then some way along that direction turned a quarter counterclockwise.
pub proof fn left_is_counterclockwise(
  segment: Segment,
  house: Point,
  ahead: Int,
  leftward: Int,
  parts: Int,
) {
  spec east = segment.to.x - segment.from.x
  spec north = segment.to.y - segment.from.y

  require parts > 0
  require parts * (house.x - segment.from.x) == ahead * east - leftward * north
  require parts * (house.y - segment.from.y) == ahead * north + leftward * east

  claim (side_of_street(segment, house, []) == :left) == (leftward > 0)
  claim (side_of_street(segment, house, []) == :right) == (leftward < 0)

  area = geometry.cross(segment.from, segment.to, house)
  multiply_both_sides(parts * (house.x - segment.from.x), ahead * east - leftward * north, north)
  multiply_both_sides(parts * (house.y - segment.from.y), ahead * north + leftward * east, east)
  prove parts * area == leftward * segment.squared_length()
}

// A bend cuts the plane in two. The inside is the wedge that's on the turn's side of both lines,
// and the outside is all the rest.
pub spec fn side_of_bend(before: Segment, after: Segment, house: Point, turn: Side) -> Side {
  is_inside =
    side_of_line(before, house) != turn.opposite() and side_of_line(after, house) != turn.opposite()
  if is_inside { turn } else { turn.opposite() }
}

// However sharp the bend, both of its segments put a house that's nearest to its corner in the part
// where it really is.
pub proof fn sides_hold_at_any_bend(before: Segment, after: Segment, house: Point, turn: Side) {
  require before.to == after.from, house != before.to
  require side_of_line(before, after.to) == turn
  require before.foot(house) == before.squared_length(), after.foot(house) == 0

  spec side = side_of_bend(before, after, house, turn)
  claim side_of_street(before, house, [before.from, after.to]) == side
  claim side_of_street(after, house, [before.from, after.to]) == side

  prove geometry.cross(after.from, after.to, before.from)
    == geometry.cross(before.from, before.to, after.to)
  outside_of_bend(
    before.to.x - before.from.x,
    before.to.y - before.from.y,
    after.to.x - after.from.x,
    after.to.y - after.from.y,
    house.x - after.from.x,
    house.y - after.from.y,
  )
}

// Drawing a segment the other way swaps its sides.
pub proof fn reversing_swaps_sides(
  segment: Segment,
  backward: Segment,
  house: Point,
  arms: [Point],
) {
  require backward.from == segment.to, backward.to == segment.from

  claim side_of_street(backward, house, arms) == side_of_street(segment, house, arms)?.opposite()

  prove every point: Point {
    geometry.cross(backward.from, backward.to, point)
      == -geometry.cross(segment.from, segment.to, point)
  }
}

// If h is ahead of u and behind v, then it's outside the wedge that turning from u to v makes.
proof fn outside_of_bend(ux: Int, uy: Int, vx: Int, vy: Int, hx: Int, hy: Int) {
  spec turn = ux * vy - uy * vx
  spec past_u = ux * hx + uy * hy
  spec past_v = vx * hx + vy * hy
  spec beside_u = ux * hy - uy * hx
  spec beside_v = vx * hy - vy * hx

  require past_u >= 0, past_v <= 0, hx != 0 or hy != 0

  claim if turn > 0 { beside_u < 0 or beside_v < 0 }
  claim if turn < 0 { beside_u > 0 or beside_v > 0 }

  // The sign of each side of this identity gives the claims.
  prove turn * (hx * hx + hy * hy) == beside_u * past_v - beside_v * past_u
}
