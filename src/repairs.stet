// The ways to repair a block's record, and what each does to it.
import ./streets { Block, Street }

// Mends a record that has something the wrong way round.
pub type Flip = reverse_line

// What's done to one block, which may be nothing.
pub data Repair { flip: Flip? = none }

pub fn Repair.is_empty(self) -> Bool { @flip is none }

pub fn flipped(block: Block, flip: Flip?) -> Block {
  claim if flip is none { result == block }
  claim if flip == :reverse_line { result.is_reverse_of(block) }

  chosen = flip else return block
  match chosen {
    :reverse_line => block.reversed()
  }
}

pub fn Repair.applied_to(self, block: Block) -> Block { flipped(block, @flip) }

// Whether `mended` is the street with each block's own repair made, and no other change.
pub spec fn is_repaired(mended: Street, street: Street, repairs: [Repair]) -> Bool {
  mended.name == street.name
    and mended.blocks.size == street.blocks.size == repairs.size
    and every at, block in street.blocks { mended.blocks[at] == repairs[at].applied_to(block) }
}

// `repairs` has one for each block.
pub fn repaired(street: Street, repairs: [Repair]) -> Street {
  require repairs.size == street.blocks.size

  claim is_repaired(result, street, repairs)

  Street {
    name: street.name,
    blocks: List.filled_by(repairs.size, at => repairs[at].applied_to(street.blocks[at])),
  }
}
