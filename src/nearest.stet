// Finds the segments of a street that are nearest to a house.
import ./geometry { Point, Radius, Segment, scaled_distance }

// Whether `a` is at least as near to the house as `b`.
pub spec fn is_as_near(a: Segment, b: Segment, house: Point) -> Bool {
  opaque
  scaled_distance(a, house) * b.squared_length() <= scaled_distance(b, house) * a.squared_length()
}

// The positions of the nearest segments, with every tie.
pub fn nearest_segments(segments: [Segment], house: Point) -> List<Size> {
  require segments.size > 0

  claim result.size > 0
  claim every at in result { at < segments.size }
  claim every later in 0..result.size {
    every earlier in 0..later { result[earlier] < result[later] }
  }

  claim every at in 0..segments.size {
    result.has(at) == every other in segments { is_as_near(segments[at], other, house) }
  }

  // Exact distances are slow, so start from a good guess, and skip what's plainly farther.
  guess = segments.find_min_by(segment => segment.from.squared_distance(house))
    else panic("there is a segment")
  reach = segments[guess].from.squared_distance(house)

  var best = guess, least = segments[guess].distance(house), nearest = List<Size>()
  for at, segment in segments {
    invariant least.scaled.value() == scaled_distance(segments[best], house)
    invariant least.scale.value() == segments[best].squared_length()
    invariant is_as_near(segments[best], segments[guess], house)
    invariant every done in 0..at { is_as_near(segments[best], segments[done], house) }
    invariant every kept in nearest { kept < at }
    invariant every done in 0..at {
      nearest.has(done) == is_as_near(segments[done], segments[best], house)
    }

    if segment.squared_distance_to_box(house) > reach {
      proof outside_reach_is_farther(segment, segments[guess], house)
      continue
    }

    distance = segment.distance(house)
    comparison = distance.compare(least)
    prove (comparison <= 0) == is_as_near(segment, segments[best], house)
    prove (comparison >= 0) == is_as_near(segments[best], segment, house)
    if comparison < 0 {
      nearest.clear()
      best = at
      least = distance
    }

    if comparison <= 0 { nearest.push(at) }
  }

  nearest
}

proof fn nearness_is_transitive(a: Segment, b: Segment, c: Segment, house: Point) {
  about is_as_near(a, b, house), is_as_near(b, c, house)
  claim if is_as_near(a, b, house) and is_as_near(b, c, house) { is_as_near(a, c, house) }
}

// A segment whose box is farther than another's first point is farther than that segment.
proof fn outside_reach_is_farther(far: Segment, near: Segment, house: Point) {
  require far.squared_distance_to_box(house) > near.from.squared_distance(house)
  claim is_as_near(near, far, house) and not is_as_near(far, near, house)

  geometry.no_place_is_nearer(near, house, 0, 1)
  geometry.box_is_no_farther(far, house)
  reach = near.from.squared_distance(house)
  prove scaled_distance(near, house) <= reach * near.squared_length()
  scaling_keeps_order(reach, far.squared_distance_to_box(house), far.squared_length())
  scaling_keeps_order(
    scaled_distance(near, house),
    reach * near.squared_length(),
    far.squared_length(),
  )
  scaling_keeps_order(
    scaled_distance(far, house),
    reach * far.squared_length(),
    near.squared_length(),
  )
}

// If a segment's nearest place is a corner, any other segment that ends there is at least as near.
// It's nearer, unless that corner is its nearest place too.
pub proof fn corner_is_shared(segment: Segment, other: Segment, house: Point, corner: Point) {
  require segment.nearest_end(house) == corner, other.from == corner or other.to == corner

  claim is_as_near(other, segment, house)
  claim if is_as_near(segment, other, house) { other.nearest_end(house) == corner }

  geometry.end_is_no_nearer(segment, house, corner)
  geometry.end_is_no_nearer(other, house, corner)
  reach = corner.squared_distance(house)
  scaling_keeps_order(
    scaled_distance(other, house),
    reach * other.squared_length(),
    segment.squared_length(),
  )
}

// The foot of a segment that's as near as another is as near as any place on that one.
pub proof fn places_follow_segments(
  near: Segment,
  other: Segment,
  house: Point,
  step: Int,
  steps: Int,
) {
  require is_as_near(near, other, house), 0 <= step <= steps, steps > 0

  spec length = near.squared_length()
  spec to_foot = geometry.gap(near, house, near.foot(house), length) * steps * steps
  spec to_place = geometry.gap(other, house, step, steps) * length * length
  claim to_foot <= to_place
  claim if to_foot == to_place { is_as_near(other, near, house) }

  geometry.distance_is_to_foot(near, house)
  geometry.no_place_is_nearer(other, house, step, steps)
  fractions_keep_order(
    scaled_distance(near, house),
    length,
    scaled_distance(other, house),
    other.squared_length(),
    geometry.gap(other, house, step, steps),
    steps * steps,
  )
}

pub proof fn nearer_segment_reaches(near: Segment, other: Segment, radius: Radius, house: Point) {
  require is_as_near(near, other, house), other.reaches(radius, house)

  claim near.reaches(radius, house)

  fractions_keep_order(
    scaled_distance(near, house),
    near.squared_length(),
    scaled_distance(other, house),
    other.squared_length(),
    radius * radius,
    1,
  )
}

// If a/b <= c/d <= e/f then a/b <= e/f, and if those two are equal then all three are.
proof fn fractions_keep_order(a: Int, b: Int, c: Int, d: Int, e: Int, f: Int) {
  require b > 0, d > 0, f > 0, a * d <= c * b, c * f <= e * d

  claim a * f <= e * b
  claim if a * f == e * b { a * d == c * b }
}
