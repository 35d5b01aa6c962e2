// Street records: blocks, each with a line and a range of house numbers for each side.
import ./geometry { Point, Segment }
import ./sides { Side }

pub type HouseNumber = Int where it >= 0

// `from` is the number at the start of the block's line, and may be the higher one.
pub data Range { from: HouseNumber, to: HouseNumber }

// A range whose ends are both odd or both even has only such numbers. Any other has both kinds.
pub fn Range.has(self, number: HouseNumber) -> Bool {
  claim if result { @from <= number <= @to or @to <= number <= @from }
  claim if number == @from or number == @to { result }
  claim if result and @from % 2 == @to % 2 { (number - @from) % 2 == 0 }
  claim if @from <= number <= @to or @to <= number <= @from {
    result == ((@to - @from) % 2 != 0 or (number - @from) % 2 == 0)
  }

  @low() <= number <= @high() and (@is_mixed() or number % 2 == @from % 2)
}

pub fn Range.low(self) -> HouseNumber { min(@from, @to) }
pub fn Range.high(self) -> HouseNumber { max(@from, @to) }
pub fn Range.is_mixed(self) -> Bool { @from % 2 != @to % 2 }

// A range of one number rises.
pub fn Range.rises(self) -> Bool { @from <= @to }

pub fn Range.reversed(self) -> Range {
  claim result.from == @to and result.to == @from

  Range { from: @to, to: @from }
}

// The range in the same direction, with one end moved out to the number if that's beyond it.
pub fn Range.holding(self, number: HouseNumber) -> Range {
  claim result.low() == min(@low(), number) and result.high() == max(@high(), number)
  claim result.rises() == @rises()

  rising = Range { from: min(@low(), number), to: max(@high(), number) }
  if @rises() { rising } else { rising.reversed() }
}

pub type Line = List<Segment> where it.size > 0

// Each of the first `count` points that differs from the one before it, with that one.
spec fn steps(points: [Point], count: Int) -> [(Point, Point)] {
  require count <= points.size

  if count < 2 { return [] }
  (from, to) = (points[count - 2], points[count - 1])
  if from == to { steps(points, count - 1) } else { steps(points, count - 1) + [(from, to)] }
}

// Joins the points, skipping any that repeats the one before. It takes two different points.
pub fn line_through(points: [Point]) -> Line? {
  claim (result is none) == every point in points { point == points[0] }
  claim if result is some(line) {
    line.map(segment => (segment.from, segment.to)) == steps(points, points.size)
  }

  var segments = List<Segment>()
  for at in 1..points.size {
    if points[at - 1] != points[at] {
      segments.push(Segment { from: points[at - 1], to: points[at] })
    }
  }

  if segments.is_empty() { none } else { segments }
}

// A side with no range has no houses.
pub data Block { id: Text, left: Range?, right: Range?, line: Line }

pub fn Block.range(self, side: Side) -> Range? {
  if side == :left { @left } else { @right }
}

pub fn Block.has_on(self, side: Side, number: HouseNumber) -> Bool {
  claim if side == :left { result == (@left is some(range) and range.has(number)) }
  claim if side == :right { result == (@right is some(range) and range.has(number)) }

  @range(side) is some(range) and range.has(number)
}

pub fn Block.has(self, number: HouseNumber) -> Bool {
  claim result == any side: Side { @has_on(side, number) }

  @has_on(:left, number) or @has_on(:right, number)
}

pub spec fn Block.ranges_with(self, number: HouseNumber) -> Int {
  Int(@has_on(:left, number)) + Int(@has_on(:right, number))
}

// Whether one of its ranges rises and the other falls.
pub fn Block.has_opposed_ranges(self) -> Bool {
  @left is some(left) and @right is some(right) and left.rises() != right.rises()
}

fn Block.smallest_number(self) -> HouseNumber? {
  if @left is some(left) and @right is some(right) { return min(left.low(), right.low()) }
  (@left else @right)?.low()
}

// The first and the last point of its line.
pub fn Block.ends(self) -> [Point; 2] { [@line[0].from, @line[@line.size - 1].to] }

pub data Street { name: Text, blocks: List<Block> } where blocks.size > 0

// A block's index, and one of its sides.
pub type BlockSide = (Size, Side)

pub fn Street.range_on(self, key: BlockSide) -> Range? { (try @blocks.get(key.0)).range(key.1) }

pub fn Street.ranges(self) -> List<Range> {
  claim every number: HouseNumber {
    @has_number(number) == result.any(range => range.has(number))
  }

  @blocks.filter_map(block => block.left) + @blocks.filter_map(block => block.right)
}

pub spec fn Street.has_on(self, key: BlockSide, number: HouseNumber) -> Bool {
  @range_on(key) is some(range) and range.has(number)
}

pub spec fn Street.has_number(self, number: HouseNumber) -> Bool {
  any block in @blocks { block.has(number) }
}

// Whether each number that `drawn` has is still in as many ranges of each block, and any other is
// in one range at most. So none is dropped, and there's no new overlap.
pub spec fn Street.keeps_numbers_of(self, drawn: Street) -> Bool {
  opaque
  @blocks.size == drawn.blocks.size and every number: HouseNumber {
    if drawn.has_number(number) {
      every at, block in drawn.blocks {
        @blocks[at].ranges_with(number) == block.ranges_with(number)
      }
    } else {
      every a: BlockSide {
        every b: BlockSide {
          if @has_on(a, number) and @has_on(b, number) { a == b }
        }
      }
    }
  }
}

pub spec fn Street.has_segment(self, segment: Segment) -> Bool {
  any block in @blocks { block.line.has(segment) }
}

// Whether an id is enough to name a block.
pub spec fn Street.has_distinct_ids(self) -> Bool { @blocks.all_distinct(block => block.id) }

// Whether an end of one block's line is exactly an end of the other's.
pub spec fn Street.joins(self, a: Int, b: Int) -> Bool {
  opaque
  (some(first), some(second)) = (@blocks.get(a), @blocks.get(b)) else return false
  any end in first.ends() { second.ends().has(end) }
}

// Whether the blocks that are joined to this one show that its numbers run the right way: a lower
// one meets its low end or a higher one its high end, and none meets it the other way round.
pub fn Street.numbers_follow_on(self, block: Block) -> Bool {
  if block.has_opposed_ranges() { return false }
  (some(range), some(own)) =
    (block.left else block.right, block.smallest_number()) else return false

  [first, last] = block.ends()
  (low_end, high_end) = if range.rises() { (first, last) } else { (last, first) }
  (before, after) = (@smallest_numbers_at(low_end), @smallest_numbers_at(high_end))
  (before.any(other => other < own) or after.any(other => other > own))
    and before.all(other => other <= own)
    and after.all(other => other >= own)
}

// The smallest number of each block that has a range, and an end at the point.
fn Street.smallest_numbers_at(self, point: Point) -> List<HouseNumber> {
  @blocks.filter_map(block => if block.ends().has(point) { block.smallest_number() } else { none })
}

// Whether these are some of the chosen blocks, all linked by joins, and joined to no other of them.
pub spec fn Street.is_run(self, chosen: Set<Int>, run: [Int]) -> Bool {
  (every at in run {
    chosen.has(at) and every other in chosen {
      if @joins(at, other) { run.has(other) }
    }
  })
    and every later in 1..run.size {
      any earlier in 0..later { @joins(run[earlier], run[later]) }
    }
}

// Each block index and side whose range has the number. There are several only if ranges overlap.
pub fn Street.homes_of(self, number: HouseNumber) -> List<BlockSide> {
  claim every at: Size {
    every side: Side {
      result.has((at, side)) == (at < @blocks.size and @blocks[at].has_on(side, number))
    }
  }

  var homes = List<BlockSide>()
  for at, block in @blocks {
    for side in Side.all {
      if block.has_on(side, number) { homes.push((at, side)) }
    }
  }

  homes
}

pub spec fn Block.is_reverse_of(self, drawn: Block) -> Bool {
  @id == drawn.id
    and @left == drawn.left
    and @right == drawn.right
    and @line.size == drawn.line.size
    and every at, segment in @line {
      segment.from == drawn.line[@line.size - 1 - at].to
        and segment.to == drawn.line[@line.size - 1 - at].from
    }
}

// The block with its line drawn the other way. The ranges stay.
pub fn Block.reversed(self) -> Block {
  claim result.is_reverse_of(self)

  Block {
    ..self,
    line: @line.reversed().map(segment => Segment { from: segment.to, to: segment.from }),
  }
}
