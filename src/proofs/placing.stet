// The lemmas behind the claims in placing.stet.
part of placing

// A search of the layout is a search of the whole street.
proof fn nearest_in_layout(street: Street, layout: Layout, segment: Segment, house: Point) {
  require is_laid_out(street, layout, (street.blocks.size, 0))

  claim is_nearest(street, segment, house)
    == every other in layout.segments { is_as_near(segment, other, house) }
}

proof fn layout_has_the_street(street: Street, layout: Layout, segment: Segment) {
  require is_laid_out(street, layout, (street.blocks.size, 0))

  claim street.has_segment(segment) == layout.segments.has(segment)
}

// Whether these are the positions in the layout of the street's nearest segments.
spec fn are_nearest_positions(
  street: Street,
  layout: Layout,
  house: Point,
  positions: [Size],
) -> Bool {
  is_laid_out(street, layout, (street.blocks.size, 0))
    and (every at in positions { at < layout.segments.size })
    and every at, segment in layout.segments {
      positions.has(at) == is_nearest(street, segment, house)
    }
}

proof fn ties_are_complete(
  street: Street,
  layout: Layout,
  house: Point,
  positions: [Size],
  tied: [Segment],
) {
  require are_nearest_positions(street, layout, house, positions)
  require tied.size == positions.size, every n, at in positions { tied[n] == layout.segments[at] }

  claim are_tied(street, house, tied)

  prove every segment: Segment {
    tied.has(segment) == (street.has_segment(segment) and is_nearest(street, segment, house))
  } by {
    layout_has_the_street(street, layout, segment)
  }
}

proof fn spots_are_complete(
  street: Street,
  layout: Layout,
  house: Point,
  positions: [Size],
  spots: [Spot],
) {
  require are_nearest_positions(street, layout, house, positions)
  require spots.size == positions.size > 0
  require every n, at in positions {
    spots[n] == spot_at(street, layout.origins[at].0, layout.origins[at].1, house)
  }

  claim are_nearest_spots(street, house, spots)

  prove every n, spot in spots { is_nearest_spot(street, house, spot) } by {
    (block, index) = layout.origins[positions[n]]
    nearest_segment_has_a_spot(street, block, index, house)
  }

  prove every block in 0..street.blocks.size {
    every index, segment in street.blocks[block].line {
      if is_nearest(street, segment, house) { spots.has(spot_at(street, block, index, house)) }
    }
  } by {
    prove layout.origins.has((block, index))
    if layout.origins.find((block, index)) is some(at) { prove positions.has(at) }
  }
}

proof fn nearest_segment_has_a_spot(street: Street, block: Size, index: Size, house: Point) {
  require block < street.blocks.size and index < street.blocks[block].line.size
  require is_nearest(street, street.blocks[block].line[index], house)

  claim is_nearest_spot(street, house, spot_at(street, block, index, house))
}

// Every segment that ends at a nearest corner is among the ties, so no arm is overlooked.
proof fn arm_is_tied(
  street: Street,
  segment: Segment,
  house: Point,
  tied: [Segment],
  corner: Point,
  arm: Point,
) {
  require are_tied(street, house, tied), is_nearest(street, segment, house)
  require segment.nearest_end(house) == corner

  claim has_arm(street, corner, arm) == any other in tied { other.joins(corner, arm) }

  prove every other: Segment {
    if street.has_segment(other) and other.joins(corner, arm) { tied.has(other) }
  } by {
    nearest.corner_is_shared(segment, other, house, corner)
  }
}

proof fn ties_give_the_side(
  street: Street,
  segment: Segment,
  house: Point,
  tied: [Segment],
  arms: [Point],
) {
  require every arm: Point {
    arms.has(arm)
      == (segment.nearest_end(house) is some(corner)
        and any other in tied { other.joins(corner, arm) })
  }

  claim if are_tied(street, house, tied) and is_nearest(street, segment, house) {
    sides.side_of_street(segment, house, arms) == side_at(street, segment, house)
  }

  if are_tied(street, house, tied) and is_nearest(street, segment, house) {
    if segment.nearest_end(house) is some(corner) {
      prove every arm: Point { arms.has(arm) == has_arm(street, corner, arm) } by {
        arm_is_tied(street, segment, house, tied, corner, arm)
      }
    }

    arms_give_the_side(street, segment, house, arms)
  }
}

proof fn arms_give_the_side(street: Street, segment: Segment, house: Point, arms: [Point]) {
  require every arm: Point {
    arms.has(arm) == (segment.nearest_end(house) is some(corner) and has_arm(street, corner, arm))
  }

  claim sides.side_of_street(segment, house, arms) == side_at(street, segment, house)

  prove bends(street, segment, house, :left)
    == arms.any(arm => sides.side_of_line(segment, arm) == :left)
  prove bends(street, segment, house, :right)
    == arms.any(arm => sides.side_of_line(segment, arm) == :right)
}

spec fn follow_the_line(spots: [Spot]) -> Bool {
  every later in 0..spots.size {
    every earlier in 0..later {
      if spots[earlier].block == spots[later].block {
        spots[earlier].station <= spots[later].station
      }
    }
  }
}

proof fn spots_follow_the_line(
  street: Street,
  layout: Layout,
  house: Point,
  positions: [Size],
  spots: [Spot],
) {
  require is_laid_out(street, layout, (street.blocks.size, 0))
  require every at in positions { at < layout.segments.size }
  require every later in 0..positions.size {
    every earlier in 0..later { positions[earlier] < positions[later] }
  }

  require spots.size == positions.size
  require every n, at in positions {
    spots[n] == spot_at(street, layout.origins[at].0, layout.origins[at].1, house)
  }

  claim follow_the_line(spots)
}

spec fn are_sorted(marks: [Mark]) -> Bool {
  every later in 0..marks.size {
    every earlier in 0..later { marks[earlier].key <= marks[later].key }
  }
}

// Whether this marks a spot of one of the first `count` houses.
spec fn is_mark(houses: [Point], spots: [List<Spot>], count: Int, mark: Mark) -> Bool {
  require count <= houses.size == spots.size

  any at in 0..count {
    houses[at] == mark.house and any spot in spots[at] { spot.key() == mark.key }
  }
}

spec fn has_mark_between(spots: [Spot], house: Point, marks: [Mark]) -> Bool {
  spots.first() is some(first)
    and spots.last() is some(last)
    and first.key() < last.key()
    and any mark in marks {
      mark.house != house and first.key() <= mark.key <= last.key()
    }
}

// Spots that agree are in order, so a neighbor between any two is between the first and the last.
proof fn marks_show_conflicts(
  street: Street,
  houses: [Point],
  spots: [List<Spot>],
  marks: [Mark],
  at: Int,
) {
  require 0 <= at < houses.size == spots.size
  require every n, house in houses { are_nearest_spots(street, house, spots[n]) }
  require follow_the_line(spots[at])
  require every mark: Mark { marks.has(mark) == is_mark(houses, spots, houses.size, mark) }

  claim has_conflict(street, houses, houses[at])
    == (not agree(spots[at]) or has_mark_between(spots[at], houses[at], marks))

  (house, own) = (houses[at], spots[at])
  if agree(own) {
    (first, last) = (own[0], own[own.size - 1])

    // So the widest gap is the only one to look in.
    prove every spot in own { first.station <= spot.station <= last.station }
    marks_show_neighbors(street, houses, spots, marks, house, first, last)
  }
}

proof fn marks_show_neighbors(
  street: Street,
  houses: [Point],
  spots: [List<Spot>],
  marks: [Mark],
  house: Point,
  a: Spot,
  b: Spot,
) {
  require houses.size == spots.size
  require every n, other in houses { are_nearest_spots(street, other, spots[n]) }
  require every mark: Mark { marks.has(mark) == is_mark(houses, spots, houses.size, mark) }
  require a.block == b.block and a.side == b.side

  claim are_parted(street, houses, house, a, b)
    == (a.key() < b.key()
      and any mark in marks { mark.house != house and a.key() <= mark.key <= b.key() })

  prove every n, other in houses {
    every spot in spots[n] { marks.has(Mark { key: spot.key(), house: other }) }
  }
}

// A nearest corner is the nearest place on each of its arms, whichever way that's drawn.
proof fn arm_ends_at_the_corner(
  street: Street,
  segment: Segment,
  house: Point,
  other: Segment,
  arm: Point,
) {
  require is_nearest(street, segment, house)
  require segment.nearest_end(house) is some(corner)
    and has_arm(street, corner, arm)
    and other.joins(corner, arm)

  claim other.nearest_end(house) == segment.nearest_end(house)

  if segment.nearest_end(house) is some(corner) {
    prove every drawn: Segment {
      if street.has_segment(drawn) and drawn.joins(corner, arm) {
        other.nearest_end(house) == corner
      }
    } by {
      nearest.corner_is_shared(segment, drawn, house, corner)
      geometry.reversing_keeps_nearest_end(drawn, other, house)
    }
  }
}

// If any segment is within the radius, a nearest one is.
proof fn nearest_spot_shows_distance(street: Street, house: Point, spot: Spot, radius: Radius?) {
  require is_nearest_spot(street, house, spot)

  claim is_too_far(street, house, radius)
    == (radius is some(limit) and not spot.segment.reaches(limit, house))

  prove street.has_segment(spot.segment) and is_nearest(street, spot.segment, house)

  if radius is some(limit) {
    prove every other: Segment {
      if is_as_near(spot.segment, other, house) and other.reaches(limit, house) {
        spot.segment.reaches(limit, house)
      }
    } by {
      nearest.nearer_segment_reaches(spot.segment, other, limit, house)
    }
  }
}

pub proof fn reversing_keeps_distance(turned: Block, drawn: Block, house: Point, radius: Radius) {
  require turned.is_reverse_of(drawn)

  claim is_beyond(turned.line, house, radius) == is_beyond(drawn.line, house, radius)

  last = drawn.line.size - 1
  prove every at, segment in turned.line {
    segment.reaches(radius, house) == drawn.line[last - at].reaches(radius, house)
  } by {
    geometry.reversing_keeps_reach(drawn.line[last - at], segment, radius, house)
  }
}
