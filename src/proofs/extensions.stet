// The lemma behind the claim on numbers in extensions.stet.
part of extensions

// `turned` is the street after its flips, and `mended` is that after its extensions.
proof fn extensions_keep_numbers(
  street: Street,
  turned: Street,
  mended: Street,
  found: Extensions,
) {
  require street.blocks.size == turned.blocks.size == mended.blocks.size
  require every at, block in street.blocks {
    every number: HouseNumber {
      turned.blocks[at].ranges_with(number) == block.ranges_with(number)
    }
  }

  require every key: BlockSide {
    mended.range_on(key) == (found.get(key) else turned.range_on(key))
  }

  require are_safe(turned, found)

  claim mended.keeps_numbers_of(street)

  prove every number: HouseNumber { turned.has_number(number) == street.has_number(number) }

  prove every number: HouseNumber {
    every key: BlockSide {
      if turned.has_number(number) {
        mended.has_on(key, number) == turned.has_on(key, number)
      } else {
        not turned.has_on(key, number)
      }
    }
  }

  prove every number: HouseNumber {
    every at, block in turned.blocks {
      if turned.has_number(number) {
        mended.blocks[at].ranges_with(number) == block.ranges_with(number)
      }
    }
  } by {
    if turned.has_number(number) {
      prove mended.has_on((at, :left), number) == turned.has_on((at, :left), number)
      prove mended.has_on((at, :right), number) == turned.has_on((at, :right), number)
    }
  }
}
