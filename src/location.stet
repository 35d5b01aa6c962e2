// Writes down where a nearest place is. It's usually between grid points, at an exact fraction.
import big { Integer }
import ./geometry { Coordinate }
import ./placing { Spot }
import ./sides { Side }

// The denominator is positive.
data Fraction { numerator: Integer, denominator: Integer }

fn coordinate(spot: Spot, from: Coordinate, to: Coordinate) -> Fraction {
  length = Integer.from_i128(spot.segment.squared_length())
  Fraction {
    numerator: length.mul_int(from).add(Integer.from_i128(spot.foot).mul_int(to - from)),
    denominator: length,
  }
}

fn x_of(spot: Spot) -> Fraction { coordinate(spot, spot.segment.from.x, spot.segment.to.x) }
fn y_of(spot: Spot) -> Fraction { coordinate(spot, spot.segment.from.y, spot.segment.to.y) }

// To two decimal places, and marked "about" if that isn't exact.
pub fn for_people(spot: Spot) -> Text {
  (x, is_x_exact) = x_of(spot).rounded()
  (y, is_y_exact) = y_of(spot).rounded()
  if is_x_exact and is_y_exact { "({x}, {y})" } else { "about ({x}, {y})" }
}

// In lowest terms, as in "(9/13 -6/13)". The parentheses stop a spreadsheet from converting it.
pub fn exact(spot: Spot) -> Text { "({x_of(spot).reduced()} {y_of(spot).reduced()})" }

// Of the spots that have exactly the same block, side and point, keeps just the first.
pub fn distinct(spots: [Spot]) -> List<Spot> {
  if spots.size == 1 { return copy spots }  // As most houses have, and fractions are slow.

  var seen = Set<(Size, Side?, Text)>()
  spots.filter(spot => seen.add((spot.block, spot.side, exact(spot))))
}

fn Fraction.reduced(self) -> Text {
  common = @numerator.magnitude.gcd(@denominator.magnitude).to_integer()
  above = @numerator.div_rem_floor(common) else panic("a segment has a length")
  below = @denominator.div_rem_floor(common) else panic("a segment has a length")
  if below.quotient.to_int() == 1 {
    "{above.quotient}"
  } else {
    "{above.quotient}/{below.quotient}"
  }
}

// Also says whether nothing was lost.
fn Fraction.rounded(self) -> (Text, Bool) {
  scaled = @numerator.mul_int(100)
  hundredths = scaled.div_rounded(@denominator, :half_even) else panic("a segment has a length")
  digits = hundredths.abs().decimal().pad_start(3, '0')
  (whole, decimals) = (digits[..digits.size - 2], digits[digits.size - 2..])
  sign = if hundredths.negative { "-" } else { "" }
  text = if decimals == "00" {
    "{sign}{whole}"
  } else {
    "{sign}{whole}.{decimals.trim_suffix("0")}"
  }

  (text, hundredths.mul(@denominator) == scaled)
}
