// What a repair has to gain, and how that's counted.
import ./streets { HouseNumber }

// One misplaced house is more likely a mistake in that house than in its street.
pub const least_gain = 2

pub spec fn fall(was: [HouseNumber], now: [HouseNumber]) -> Int {
  min(was.size - now.size, SpecSet.of(was).size() - SpecSet.of(now).size())
}

// How many fewer errors there are, or how many fewer houses with one, whichever is less. Each list
// has the house number of every address with an error.
pub fn between(was: [HouseNumber], now: [HouseNumber]) -> Int {
  claim result == fall(was, now)

  proof counts_numbers(Set.of(was), was)
  proof counts_numbers(Set.of(now), now)
  min(was.size - now.size, Set.of(was).size - Set.of(now).size)
}

proof fn counts_numbers(set: Set<HouseNumber>, numbers: [HouseNumber]) {
  require every number: HouseNumber { set.has(number) == numbers.has(number) }

  claim set.size == SpecSet.of(numbers).size()

  // The set has no more than the list's numbers.
  pigeonhole(set.keys(), number => number, SpecSet.of(numbers).keys())

  // Nor has it fewer.
  pigeonhole(SpecSet.of(numbers).keys(), number => number, set.keys())
}
