// Angles and brightness are exact decimals, so that "within the error" has an exact answer.

pub type Degrees = Decimal(6)
pub type Angle = Degrees where 0 <= it <= 360

pub type Amount = Decimal(9)

// A value as a file lists it. The file's multiplier turns it into candelas.
pub type Brightness = Amount where it >= 0

// Returns the number as a person would write it, such as 22.5 or 90.
pub fn plain<D: Decimal>(number: D) -> Text { number.text().without_trailing_zeros() }

test "numbers are written without needless zeros" {
  angles: List<Angle> = [0, 0.000001, 22.5, 100]
  expect angles.map(angle => plain(angle)) == ["0", "0.000001", "22.5", "100"]
}
