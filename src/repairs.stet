// The ways to repair a block's record, and what each does to it.
import ./geometry { Point, Radius, Segment }
import ./placing
import ./sides { Side }
import ./streets { Block, BlockSide, HouseNumber, Range, Street }

// Mends a record that has something the wrong way round. From and to are swapped on both sides,
// unless one is given.
pub type Flip = reverse_line | swap_sides | swap_from_and_to(Side?)

// Joined blocks form a run if their flips are of one kind.
pub type Kind = line | sides | from_and_to

pub table kind_of(flip: Flip) -> Kind {
  :reverse_line        => :line
  :swap_sides          => :sides
  :swap_from_and_to(_) => :from_and_to
}

// From and to are swapped on one side alone just when one range rises and the other falls.
pub fn Flip.suits(self, block: Block) -> Bool {
  :swap_from_and_to(side) = self else return true
  block.has_opposed_ranges() == (side is not none)
}

// What's done to one block, which may be nothing. `left` and `right` are what its ranges are
// extended to, after any flip.
pub data Repair { flip: Flip? = none, left: Range? = none, right: Range? = none }

pub fn Repair.is_empty(self) -> Bool { self == Repair {} }

pub fn Repair.extension(self, side: Side) -> Range? {
  if side == :left { @left } else { @right }
}

// The new range of each side that's extended.
pub type Extensions = Map<BlockSide, Range>

// `flips` has one for each block.
pub fn combined(flips: [Flip?], extensions: Extensions) -> List<Repair> {
  claim result.map(repair => repair.flip) == flips
  claim every at, repair in result {
    every side: Side { repair.extension(side) == extensions.get((at, side)) }
  }

  List.filled_by(flips.size, at => Repair {
    flip: flips[at],
    left: extensions.get((at, :left)),
    right: extensions.get((at, :right)),
  })
}

pub fn flipped(block: Block, flip: Flip?) -> Block {
  claim if flip is none { result == block }
  claim if flip == :reverse_line { result.is_reverse_of(block) }
  claim if flip != :reverse_line { result.id == block.id and result.line == block.line }
  claim if flip == :swap_sides { result.left == block.right and result.right == block.left }
  claim if flip is some(:swap_from_and_to(only)) {
    every side: Side {
      result.range(side)
        == if only == side.opposite() { block.range(side) } else { block.range(side)?.reversed() }
    }
  }

  claim every number: HouseNumber { result.ranges_with(number) == block.ranges_with(number) }

  chosen = flip else return block
  match chosen {
    :reverse_line => block.reversed()
    :swap_sides => Block { ..block, left: block.right, right: block.left }
    :swap_from_and_to(only) => Block {
      ..block,
      left: if only == :right { block.left } else { block.left?.reversed() },
      right: if only == :left { block.right } else { block.right?.reversed() },
    }
  }
}

pub fn Repair.applied_to(self, block: Block) -> Block {
  spec turned = flipped(block, @flip)
  claim result.id == block.id and result.line == turned.line
  claim every side: Side {
    result.range(side) == (@extension(side) else turned.range(side))
  }

  var mended = flipped(block, @flip)
  if @left is some(range) { mended.left = range }
  if @right is some(range) { mended.right = range }
  mended
}

// Whether `mended` is the street with each block's own repair made, and no other change.
pub spec fn is_repaired(mended: Street, street: Street, repairs: [Repair]) -> Bool {
  mended.name == street.name
    and mended.blocks.size == street.blocks.size == repairs.size
    and every at, block in street.blocks { mended.blocks[at] == repairs[at].applied_to(block) }
}

// `repairs` has one for each block.
pub fn repaired(street: Street, repairs: [Repair]) -> Street {
  require repairs.size == street.blocks.size

  claim is_repaired(result, street, repairs)

  Street {
    name: street.name,
    blocks: List.filled_by(repairs.size, at => repairs[at].applied_to(street.blocks[at])),
  }
}

// No repair brings a street nearer to a house, or takes it farther away.
pub proof fn repairs_keep_distances(
  mended: Street,
  street: Street,
  repairs: [Repair],
  house: Point,
  radius: Radius?,
) {
  require is_repaired(mended, street, repairs)

  claim placing.is_too_far(mended, house, radius) == placing.is_too_far(street, house, radius)

  if radius is some(limit) {
    prove every at, block in street.blocks {
      placing.is_beyond(mended.blocks[at].line, house, limit)
        == placing.is_beyond(block.line, house, limit)
    } by {
      if repairs[at].flip == :reverse_line {
        placing.reversing_keeps_distance(flipped(block, :reverse_line), block, house, limit)
      }
    }
  }
}
