// The lemmas behind the claims in placing.stet.
part of placing

// A search of the layout is a search of the whole street.
proof fn nearest_in_layout(street: Street, layout: Layout, segment: Segment, house: Point) {
  require is_laid_out(street, layout, (street.blocks.size, 0))

  claim is_nearest(street, segment, house)
    == every other in layout.segments { is_as_near(segment, other, house) }

  prove every other: Segment { street.has_segment(other) == layout.segments.has(other) } by {
    layout_has_the_street(street, layout, other)
  }
}

proof fn layout_has_the_street(street: Street, layout: Layout, segment: Segment) {
  require is_laid_out(street, layout, (street.blocks.size, 0))

  claim street.has_segment(segment) == layout.segments.has(segment)

  prove every block in 0..street.blocks.size {
    every index, other in street.blocks[block].line {
      layout.origins.has((block, index)) and layout.segments.has(other)
    }
  }
}

// Whether these are the positions in the layout of the street's nearest segments.
spec fn are_nearest_positions(
  street: Street,
  layout: Layout,
  house: Point,
  positions: [Size],
) -> Bool {
  is_laid_out(street, layout, (street.blocks.size, 0))
    and (every at in positions { at < layout.segments.size })
    and every at, segment in layout.segments {
      positions.has(at) == is_nearest(street, segment, house)
    }
}

proof fn ties_are_complete(
  street: Street,
  layout: Layout,
  house: Point,
  positions: [Size],
  tied: [Segment],
) {
  require are_nearest_positions(street, layout, house, positions)
  require tied.size == positions.size, every n, at in positions { tied[n] == layout.segments[at] }

  claim are_tied(street, house, tied)

  prove every segment: Segment {
    tied.has(segment) == (street.has_segment(segment) and is_nearest(street, segment, house))
  } by {
    layout_has_the_street(street, layout, segment)
  }
}

proof fn spots_are_complete(
  street: Street,
  layout: Layout,
  house: Point,
  positions: [Size],
  spots: [Spot],
) {
  require are_nearest_positions(street, layout, house, positions)
  require spots.size == positions.size > 0
  require every n, at in positions {
    spots[n] == spot_at(street, layout.origins[at].0, layout.origins[at].1, house)
  }

  claim are_nearest_spots(street, house, spots)

  prove every n, spot in spots { is_nearest_spot(street, house, spot) } by {
    (block, index) = layout.origins[positions[n]]
    nearest_segment_has_a_spot(street, block, index, house)
  }

  prove every block in 0..street.blocks.size {
    every index, segment in street.blocks[block].line {
      if is_nearest(street, segment, house) { spots.has(spot_at(street, block, index, house)) }
    }
  } by {
    prove layout.origins.has((block, index))
    if layout.origins.find((block, index)) is some(at) { prove positions.has(at) }
  }
}

proof fn nearest_segment_has_a_spot(street: Street, block: Size, index: Size, house: Point) {
  require block < street.blocks.size and index < street.blocks[block].line.size
  require is_nearest(street, street.blocks[block].line[index], house)

  claim is_nearest_spot(street, house, spot_at(street, block, index, house))
}

// Every segment that ends at a nearest corner is among the ties, so no arm is overlooked.
proof fn arm_is_tied(
  street: Street,
  segment: Segment,
  house: Point,
  tied: [Segment],
  corner: Point,
  arm: Point,
) {
  require are_tied(street, house, tied), is_nearest(street, segment, house)
  require segment.nearest_end(house) == corner

  claim has_arm(street, corner, arm) == any other in tied { other.joins(corner, arm) }

  prove every other: Segment {
    if street.has_segment(other) and other.joins(corner, arm) { tied.has(other) }
  } by {
    nearest.corner_is_shared(segment, other, house, corner)
    prove is_nearest(street, other, house)
  }

  prove every other in tied { street.has_segment(other) }
}

proof fn ties_give_the_side(
  street: Street,
  segment: Segment,
  house: Point,
  tied: [Segment],
  arms: [Point],
) {
  require every arm: Point {
    arms.has(arm)
      == (segment.nearest_end(house) is some(corner)
        and any other in tied { other.joins(corner, arm) })
  }

  claim if are_tied(street, house, tied) and is_nearest(street, segment, house) {
    sides.side_of_street(segment, house, arms) == side_at(street, segment, house)
  }

  if are_tied(street, house, tied) and is_nearest(street, segment, house) {
    if segment.nearest_end(house) is some(corner) {
      prove every arm: Point { arms.has(arm) == has_arm(street, corner, arm) } by {
        arm_is_tied(street, segment, house, tied, corner, arm)
      }
    }

    arms_give_the_side(street, segment, house, arms)
  }
}

proof fn arms_give_the_side(street: Street, segment: Segment, house: Point, arms: [Point]) {
  require every arm: Point {
    arms.has(arm) == (segment.nearest_end(house) is some(corner) and has_arm(street, corner, arm))
  }

  claim sides.side_of_street(segment, house, arms) == side_at(street, segment, house)

  prove bends(street, segment, house, :left)
    == arms.any(arm => sides.side_of_line(segment, arm) == :left)
  prove bends(street, segment, house, :right)
    == arms.any(arm => sides.side_of_line(segment, arm) == :right)
}
