// Exact geometry on the integer grid, with x growing to the east and y to the north.
import big

// Eighteen digits keep every dot and cross product inside an i128.
const max_coordinate = 999_999_999_999_999_999

pub type Coordinate = Int where -max_coordinate <= it <= max_coordinate
pub data Point { x: Coordinate, y: Coordinate }

// A distance in whole grid units.
pub type Radius = Int where 0 <= it <= max_coordinate

// One straight piece of a street's line.
pub data Segment { from: Point, to: Point } where from != to

// Whether these are its two ends, in either order.
pub spec fn Segment.joins(self, a: Point, b: Point) -> Bool {
  (@from == a and @to == b) or (@from == b and @to == a)
}

// The dot product of the vectors from `origin` to `a` and to `b`.
fn dot(origin: Point, a: Point, b: Point) -> i128 {
  i128(a.x - origin.x) * (b.x - origin.x) + i128(a.y - origin.y) * (b.y - origin.y)
}

// Their cross product, which is positive if `b` is counterclockwise from `a`.
pub fn cross(origin: Point, a: Point, b: Point) -> i128 {
  i128(a.x - origin.x) * (b.y - origin.y) - i128(a.y - origin.y) * (b.x - origin.x)
}

pub fn Point.squared_distance(self, other: Point) -> i128 { dot(self, other, other) }

pub fn Segment.squared_length(self) -> i128 {
  claim result > 0

  @from.squared_distance(@to)
}

// The segment's nearest place to `point`, which is this many `squared_length`ths of the way along.
pub fn Segment.foot(self, point: Point) -> i128 {
  claim 0 <= result <= @squared_length()

  dot(@from, @to, point).clamp(0, @squared_length())
}

// The end of the segment that's its nearest place to `point`, if that isn't between them.
pub spec fn Segment.nearest_end(self, point: Point) -> Point? {
  foot = @foot(point)
  if foot == 0 { @from } else if foot == @squared_length() { @to } else { none }
}

// The squared distance from `point` to the upright box around the segment.
pub fn Segment.squared_distance_to_box(self, point: Point) -> i128 {
  east = i128(distance_to_span(point.x, @from.x, @to.x))
  north = i128(distance_to_span(point.y, @from.y, @to.y))
  east * east + north * north
}

fn distance_to_span(value: Coordinate, a: Coordinate, b: Coordinate) -> Int {
  max(0, max(min(a, b) - value, value - max(a, b)))
}

// The square of a distance, as the fraction `scaled / scale`.
pub data Distance { scaled: big.Integer, scale: big.Integer }

pub fn Segment.distance(self, point: Point) -> Distance {
  claim result.scaled.value() == scaled_distance(self, point)
  claim result.scale.value() == @squared_length()

  across = big.Integer.from_i128(cross(@from, @to, point))
  beyond = big.Integer.from_i128(dot(@from, @to, point) - @foot(point))
  Distance {
    scaled: across.mul(across).add(beyond.mul(beyond)),
    scale: big.Integer.from_i128(@squared_length()),
  }
}

// Returns -1, 0 or 1, as this distance is less than, equal to or greater than `other`.
pub fn Distance.compare(self, other: Distance) -> Int {
  @scaled.mul(other.scale).compare(other.scaled.mul(@scale))
}

// Whether the segment's nearest place is at most `radius` from `point`.
pub spec fn Segment.reaches(self, radius: Radius, point: Point) -> Bool {
  opaque
  scaled_distance(self, point) <= radius * radius * @squared_length()
}

pub fn Segment.is_within(self, radius: Radius, point: Point) -> Bool {
  claim result == @reaches(radius, point)

  limit = Distance {
    scaled: big.Integer.from_i128(i128(radius) * radius),
    scale: big.Integer.from_i128(1),
  }

  @distance(point).compare(limit) <= 0
}

// The squared distance from `point` to the segment, times the segment's squared length.
pub spec fn scaled_distance(segment: Segment, point: Point) -> Int {
  across = cross(segment.from, segment.to, point)
  beyond = dot(segment.from, segment.to, point) - segment.foot(point)
  across * across + beyond * beyond
}

// The squared distance from `point` to the place `step / steps` of the way along, times steps².
// This is Pythagoras alone, so the two lemmas below check the formulas above against it.
pub spec fn gap(segment: Segment, point: Point, step: Int, steps: Int) -> Int {
  east = steps * (point.x - segment.from.x) - step * (segment.to.x - segment.from.x)
  north = steps * (point.y - segment.from.y) - step * (segment.to.y - segment.from.y)
  east * east + north * north
}

// The distance to a segment is the distance to its foot.
pub proof fn distance_is_to_foot(segment: Segment, point: Point) {
  claim gap(segment, point, segment.foot(point), segment.squared_length())
    == scaled_distance(segment, point) * segment.squared_length()

  length = segment.squared_length()
  gap_splits(segment, point, segment.foot(point), length)
  at_foot = gap(segment, point, segment.foot(point), length)
  prove at_foot * length == scaled_distance(segment, point) * length * length
}

// No place on a segment, whatever fraction of the way along, is nearer than that.
pub proof fn no_place_is_nearer(segment: Segment, point: Point, step: Int, steps: Int) {
  require 0 <= step <= steps

  claim scaled_distance(segment, point) * steps * steps
    <= gap(segment, point, step, steps) * segment.squared_length()

  along = dot(segment.from, segment.to, point)
  gap_splits(segment, point, step, steps)
  clamping_is_nearest(along, segment.squared_length(), segment.foot(point), step, steps)
}

pub proof fn reach_is_to_foot(segment: Segment, radius: Radius, point: Point) {
  spec length = segment.squared_length()
  claim segment.reaches(radius, point)
    == (gap(segment, point, segment.foot(point), length) <= radius * radius * length * length)

  distance_is_to_foot(segment, point)
}

// An end is farther away than its segment, unless it's the nearest place.
pub proof fn end_is_no_nearer(segment: Segment, point: Point, end: Point) {
  require end == segment.from or end == segment.to

  spec to_end = end.squared_distance(point) * segment.squared_length()
  claim scaled_distance(segment, point) <= to_end
  claim (scaled_distance(segment, point) == to_end) == (segment.nearest_end(point) == end)

  (along, length) = (dot(segment.from, segment.to, point), segment.squared_length())
  step = if end == segment.from { 0 } else { 1 }
  gap_splits(segment, point, step, 1)
  prove gap(segment, point, step, 1) == end.squared_distance(point)
  only_clamping_is_nearest(along, length, segment.foot(point), step * length)
}

pub proof fn reversing_keeps_nearest_end(segment: Segment, other: Segment, point: Point) {
  require other.joins(segment.from, segment.to)

  claim other.nearest_end(point) == segment.nearest_end(point)
}

pub proof fn reversing_keeps_reach(segment: Segment, other: Segment, radius: Radius, point: Point) {
  require other.from == segment.to and other.to == segment.from

  claim other.reaches(radius, point) == segment.reaches(radius, point)

  // Seen from the other end, the part across changes its sign, and so does the part beyond.
  length = segment.squared_length()
  prove other.squared_length() == length
  prove dot(other.from, other.to, point) == length - dot(segment.from, segment.to, point)
  signs_square_away(cross(segment.from, segment.to, point), cross(other.from, other.to, point))
  signs_square_away(
    dot(segment.from, segment.to, point) - segment.foot(point),
    dot(other.from, other.to, point) - other.foot(point),
  )
}

proof fn signs_square_away(a: Int, b: Int) {
  require a == -b

  claim a * a == b * b
}

// A segment is at least as far away as the box around it.
pub proof fn box_is_no_farther(segment: Segment, point: Point) {
  claim segment.squared_distance_to_box(point) * segment.squared_length()
    <= scaled_distance(segment, point)

  length = segment.squared_length()
  foot = segment.foot(point)
  distance_is_to_foot(segment, point)
  span_is_no_farther(point.x, segment.from.x, segment.to.x, foot, length)
  span_is_no_farther(point.y, segment.from.y, segment.to.y, foot, length)
  prove segment.squared_distance_to_box(point) * length * length
    <= gap(segment, point, foot, length)
}

proof fn span_is_no_farther(
  value: Coordinate,
  a: Coordinate,
  b: Coordinate,
  step: Int,
  steps: Int,
) {
  require 0 <= step <= steps

  spec least = steps * distance_to_span(value, a, b)
  spec offset = steps * (value - a) - step * (b - a)
  claim least * least <= offset * offset

  product_grows(least, least, offset, offset)
  product_grows(least, least, -offset, -offset)
}

// A gap has one part across the segment and another along it.
proof fn gap_splits(segment: Segment, point: Point, step: Int, steps: Int) {
  spec across = steps * cross(segment.from, segment.to, point)
  spec along = steps * dot(segment.from, segment.to, point) - step * segment.squared_length()
  claim gap(segment, point, step, steps) * segment.squared_length()
    == across * across + along * along
}

proof fn clamping_is_nearest(along: Int, length: Int, foot: Int, step: Int, steps: Int) {
  require 0 <= step <= steps, length > 0, foot == max(0, min(along, length))

  spec least = steps * (along - foot)
  spec other = steps * along - step * length
  claim least * least <= other * other

  if along > length { product_grows(least, least, other, other) }
}

proof fn only_clamping_is_nearest(along: Int, length: Int, foot: Int, other: Int) {
  require 0 <= other <= length, foot == max(0, min(along, length))

  claim if other != foot {
    (along - foot) * (along - foot) < (along - other) * (along - other)
  }
}
