// After a file's TILT line, line breaks mean nothing, so the rest is read as a list of words.
import decimal
import printf
import ./units { Amount, Angle, Degrees }

// Why a file is refused. The details are further lines of explanation.
pub data Invalid { message: Text, details: List<Text> = [] }

pub fn Invalid.explanation(self) -> Text {
  lines: List<Text> = [@message] + @details
  lines.join("\n  ")
}

pub data Word { text: [u8], line: Int }

const max_quoted_bytes = 40

// Splits at white space and commas. `first_line` is the number of the first of the lines.
pub fn split(lines: [[u8]], first_line: Int) -> List<Word> {
  var words = List<Word>()
  for at, line in lines {
    for field in line.split(',') {
      for text in field.words() { words.push(Word { text, line: first_line + at }) }
    }
  }

  words
}

// Builds a message such as `line 4: expected a number, but found "x"`.
pub fn Word.is_not(self, expected: Str, max_bytes: Size = max_quoted_bytes) -> Invalid {
  shown = printf.replace_control_chars(@text.first_items(max_bytes).utf8_lossy())
  Invalid { message: "line {@line}: expected {expected}, but found \"{shown}\"" }
}

pub fn Word.number(self) -> F64? {
  number = try @text.to_float()
  if number.is_finite() { number } else { none }
}

// Returns none unless the type holds the number with no rounding.
pub fn Word.exact<D: Decimal>(self) -> D? { D.read(try @text.utf8()) }

fn Word.rounded<D: Decimal>(self) -> D? { @exact<D>() else D.from_float(try @number(), :half_even) }

pub fn Word.amount(self) -> Amount? { @rounded<Amount>() }
pub fn Word.angle(self) -> Angle? { Angle.of(try @rounded<Degrees>()) }

// Some programs write a count as 37.0.
pub fn Word.whole(self) -> Int? { decimal.read(try @text.utf8(), 0) }
