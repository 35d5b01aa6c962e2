// Says which of a house's nearest places are shown, and writes down where each is. That's usually
// between grid points, at an exact fraction.
import big { Integer }
import ./geometry { Coordinate }
import ./placing { Position, Spot }
import ./sides { Side }

// The denominator is positive.
data Fraction { numerator: Integer, denominator: Integer }

fn coordinate(spot: Spot, from: Coordinate, to: Coordinate) -> Fraction {
  length = Integer.from_i128(spot.segment.squared_length())
  Fraction {
    numerator: length.mul_int(from).add(Integer.from_i128(spot.foot).mul_int(to - from)),
    denominator: length,
  }
}

fn x_of(spot: Spot) -> Fraction { coordinate(spot, spot.segment.from.x, spot.segment.to.x) }
fn y_of(spot: Spot) -> Fraction { coordinate(spot, spot.segment.from.y, spot.segment.to.y) }

// To two decimal places, and marked "about" if that isn't exact.
pub fn for_people(spot: Spot) -> Text {
  (x, is_x_exact) = x_of(spot).rounded()
  (y, is_y_exact) = y_of(spot).rounded()
  if is_x_exact and is_y_exact { "({x}, {y})" } else { "about ({x}, {y})" }
}

// In lowest terms, as in "(9/13 -6/13)". The parentheses stop a spreadsheet from converting it.
pub fn exact(spot: Spot) -> Text {
  "({x_of(spot).reduced().written()} {y_of(spot).reduced().written()})"
}

// What's shown of a house: a spot for each different block, side and point, and whether its line
// passes any of those more than once.
pub data Places { spots: List<Spot>, has_repeat: Bool }

pub fn places_of(position: Position) -> Places {
  match position {
    :sure(spot) => Places { spots: [spot], has_repeat: false }
    :ambiguous(spots) => distinct(spots)
  }
}

// Keeps the first spot at each place. The spots are in order along their lines.
fn distinct(spots: [Spot]) -> Places {
  // Both segments of a corner give a spot, but the line only passes there once.
  var passes = copy spots
  passes.dedup_by(spot => (spot.block, spot.side, spot.station))

  var places = Places { spots: [], has_repeat: false }
  var seen = Set<(Size, Side?, Fraction, Fraction)>()
  for spot in passes {
    is_new = seen.add((spot.block, spot.side, x_of(spot).reduced(), y_of(spot).reduced()))
    if is_new { places.spots.push(spot) } else { places.has_repeat = true }
  }

  places
}

// In lowest terms, so that fractions with the same value are equal.
fn Fraction.reduced(self) -> Fraction {
  common = @numerator.magnitude.gcd(@denominator.magnitude).to_integer()
  above = @numerator.div_rem_floor(common) else panic("a segment has a length")
  below = @denominator.div_rem_floor(common) else panic("a segment has a length")
  Fraction { numerator: above.quotient, denominator: below.quotient }
}

fn Fraction.written(self) -> Text {
  if @denominator.to_int() == 1 { "{@numerator}" } else { "{@numerator}/{@denominator}" }
}

// Also says whether nothing was lost.
fn Fraction.rounded(self) -> (Text, Bool) {
  scaled = @numerator.mul_int(100)
  hundredths = scaled.div_rounded(@denominator, :half_even) else panic("a segment has a length")
  digits = hundredths.abs().decimal().pad_start(3, '0')
  (whole, decimals) = (digits[..digits.size - 2], digits[digits.size - 2..])
  sign = if hundredths.negative { "-" } else { "" }
  text = if decimals == "00" {
    "{sign}{whole}"
  } else {
    "{sign}{whole}.{decimals.trim_suffix("0")}"
  }

  (text, hundredths.mul(@denominator) == scaled)
}
