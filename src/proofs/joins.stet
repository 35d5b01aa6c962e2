// The terms behind the claims in joins.stet.
part of joins

spec fn ends_at(street: Street, at: Int, point: Point) -> Bool {
  street.blocks.get(at) is some(block) and block.ends().has(point)
}

spec fn is_listed(by_end: ByEnd, point: Point, at: Int) -> Bool {
  by_end.get(point) is some(there) and there.has(at)
}

// Whether just the chosen blocks are listed, each at both of its ends.
spec fn are_by_end(street: Street, chosen: Set<Int>, by_end: ByEnd) -> Bool {
  every point: Point {
    every at: Int {
      is_listed(by_end, point, at) == (chosen.has(at) and ends_at(street, at, point))
    }
  }
}

// Whether `other` is listed at an end of the block at `at`.
spec fn leads_to(street: Street, by_end: ByEnd, at: Int, other: Int) -> Bool {
  opaque
  street.blocks.get(at) is some(block)
    and (is_listed(by_end, block.ends()[0], other) or is_listed(by_end, block.ends()[1], other))
}
