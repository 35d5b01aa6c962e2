// What a nearest spot is, in plain geometry. `place` claims that its spots are `is_nearest_spot`,
// whose definition follows the code's formulas. These lemmas check that against the rules.
part of placing

// A spot is on its block's line, and its station is that very place.
pub proof fn spot_is_on_its_block(street: Street, house: Point, spot: Spot) {
  require is_nearest_spot(street, house, spot)

  spec (index, along) = (spot.station.0, spot.station.1)
  claim spot.block < street.blocks.size and 0 <= spot.foot <= spot.segment.squared_length()
  claim if spot.foot < spot.segment.squared_length() {
    street.blocks[spot.block].line.get(index) == spot.segment and along == spot.foot
  } else {
    street.blocks[spot.block].line.get(index - 1) == spot.segment and along == 0
  }
}

// No place on any segment of the street, whatever fraction of the way along, is nearer than a spot.
// If one is just as near, that segment has a spot too.
pub proof fn no_place_on_the_street_is_nearer(
  street: Street,
  house: Point,
  spot: Spot,
  block: Size,
  index: Size,
  step: Int,
  steps: Int,
) {
  require is_nearest_spot(street, house, spot), 0 <= step <= steps, steps > 0
  require block < street.blocks.size and index < street.blocks[block].line.size

  // Both squared distances, over one denominator.
  spec other = street.blocks[block].line[index]
  spec length = spot.segment.squared_length()
  spec to_spot = geometry.gap(spot.segment, house, spot.foot, length) * steps * steps
  spec to_place = geometry.gap(other, house, step, steps) * length * length
  claim to_spot <= to_place
  claim if to_spot == to_place {
    is_nearest_spot(street, house, spot_at(street, block, index, house))
  }

  prove is_nearest(street, spot.segment, house) and spot.foot == spot.segment.foot(house)
  nearest.places_follow_segments(spot.segment, other, house, step, steps)
  if to_spot == to_place { prove is_nearest(street, other, house) }
}

// A house is too far just when the place that's shown for it is more than the radius away, by
// Pythagoras. By the lemma above, every other place on its street then is too.
pub proof fn too_far_is_by_the_straight_distance(
  street: Street,
  house: Point,
  spot: Spot,
  radius: Radius,
) {
  require is_nearest_spot(street, house, spot)

  spec length = spot.segment.squared_length()
  claim is_too_far(street, house, radius)
    == (geometry.gap(spot.segment, house, spot.foot, length) > radius * radius * length * length)

  prove spot.foot == spot.segment.foot(house)
  nearest_spot_shows_distance(street, house, spot, radius)
  geometry.reach_is_to_foot(spot.segment, radius, house)
}

// Where the street doesn't turn, a spot has the side of its segment's line. That's beside the
// segment, at a joint where the street runs straight on, and past a dead end. Which side of a line
// is its left is `sides.left_is_counterclockwise`.
pub proof fn straight_stretch_gives_its_side(street: Street, house: Point, spot: Spot) {
  require is_nearest_spot(street, house, spot)
  require if spot.segment.nearest_end(house) is some(corner) {
    every arm: Point {
      if has_arm(street, corner, arm) { sides.side_of_line(spot.segment, arm) is none }
    }
  }

  claim spot.side == sides.side_of_street(spot.segment, house, [])
}

// Where just two arms meet at a bend, a spot on its corner has the side where the house really is.
// They may be in two blocks, and one that's drawn against the other has its own left and right.
pub proof fn bend_gives_its_side(
  street: Street,
  house: Point,
  spot: Spot,
  before: Segment,
  after: Segment,
  turn: Side,
) {
  spec corner = before.to

  require after.from == corner, sides.side_of_line(before, after.to) == turn
  require every arm: Point {
    has_arm(street, corner, arm) == (arm == before.from or arm == after.to)
  }

  require is_nearest_spot(street, house, spot),
    spot.segment.nearest_end(house) == corner,
    house != corner

  spec side = sides.side_of_bend(before, after, house, turn)
  claim spot.side
    == if spot.segment == before or spot.segment == after { side } else { side.opposite() }

  segment = spot.segment
  prove street.has_segment(segment)
    and is_nearest(street, segment, house)
    and spot.side == side_at(street, segment, house)
  arm_ends_at_the_corner(street, segment, house, before, before.from)
  arm_ends_at_the_corner(street, segment, house, after, after.to)
  sides.sides_hold_at_any_bend(before, after, house, turn)
  arms_give_the_side(street, segment, house, [before.from, after.to])
  if segment != before and segment != after {
    forward = if segment.to == before.from { before } else { after }
    sides.reversing_swaps_sides(forward, segment, house, [before.from, after.to])
  }
}
