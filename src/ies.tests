import random
import ./samples { random_grid }

const messy = "IESNA91\nTILT=INCLUDE\n1 2 0 90 1.0 .9 1 1000.0 1 3.0 1 1 2 0 0 0 1 1.00001 9,0.00\n4.5e1 90 0 100.50\n\n  60 0"

test "each list starts a line, and its numbers are plain" {
  lines = [
    "IESNA91",
    "TILT=INCLUDE",
    "1",
    "2",
    "0 90",
    "1.0 .9",
    "1 1000.0 1 3 1 1 2 0 0 0",
    "1 1.00001 9",
    "0 45 90",
    "0",
    "100.5 60 0",
    "",
  ]
  expect write(read(messy)).utf8_lossy() == lines.join("\r\n")
}

test "a Latin-1 keyword and a tilt file's name come through" {
  degree_sign: [u8; 1] = [0xb0]
  contents = concat([
    "[LUMINAIRE] 24",
    degree_sign,
    "\r\nTILT=a b.tlt\r\n1 -1 1 2 1 1 2 0 0 0\r\n1 1 9\r\n0 90\r\n0\r\n5 0\r\n",
  ])
  expect write(read(contents)) == contents
}

test "a written file reads back the same, and has no long line" (seed: u32) {
  fixture = Fixture { ..read(messy), grid: random_grid(seed) }
  contents = write(fixture)
  expect read(contents) == fixture
  expect contents.utf8_lossy().lines().all(line => line.size <= 120)
}

test "a written file is tidy, and no other spelling of its lamp is" (seed: u32) {
  fixture = Fixture { ..read(messy), grid: random_grid(seed) }
  text = write(fixture).utf8_lossy()
  expect is_tidy(text)

  respelled: List<Text> = [
    "\u{feff}{text}",
    "{text}\r\n",
    "{text}\u{1a}",
    text.trim_end(),
    text.replace("\r\n", "\n"),
    text.replace("IESNA91", "IESNA91 "),
    text.replace("INCLUDE", "include"),
    text.replace(" ", ","),
    text.replace(" 9\r\n0 ", " 9 0 "),
    text.replace(" 9\r\n0 ", " 9\r\n0.0 "),
  ]
  for other in respelled { expect read(other) == fixture and not is_tidy(other) }
}

test "swapped counts are explained" {
  expect read("TILT=NONE\n1 -1 1 1 3 1 2 0 0 0 1 1 9\n0 45 90 0 9 5 0") fails Invalid {
    details: [
      "The data exactly fits 3 vertical x 1 horizontal angles, so the counts may be swapped.",
    ],
    ..,
  }
}

// Bytes that the reader treats specially, or that aren't UTF-8.
fn odd_line(edit rng: random.Rng) -> List<u8> {
  pieces: List<List<u8>> = [
    "[MORE]".bytes,
    " ".bytes,
    "\t".bytes,
    "\r".bytes,
    "=".bytes,
    "1,2".bytes,
    "tilt=NONE".bytes,
    "\u{feff}".bytes,
    [0x1a],
    [0xb0],
    [0],
  ]
  List.filled_by(rng.below(5), _ => pieces[rng.below(pieces.size)]).flat_map(piece => piece)
}

test "any header comes through as it was spelled, and reads back the same" (seed: u32) {
  var rng = random.new(seed)
  keywords = List.filled_by(rng.below(5), _ => odd_line(edit rng))
  spellings = ["1", "02", "3.50", ".4", "+5", "6e0", "7.", "0.{"8".repeat(130)}"]
  numbers = List.filled_by(91, _ => spellings[rng.below(spellings.size)])
  (setting, table) = each(
    ("NONE", ""),
    ("a=b, c.tlt", ""),
    ("INCLUDE", "{numbers[10]} 40 {numbers[11..].join(" ")}"),
  )
  figures = "{table} {numbers[..3].join(" ")} 2 1 1 {numbers[3..10].join(" ")} 0 90 0 5 0"

  start = keywords.flat_map(line => concat([line, "\n"]))
  fixture = read(concat([start, "TILT={setting}\n{figures}"]))
  written = write(fixture)
  expect read(written) == fixture

  kept = keywords.flat_map(line => concat([line.trim_end(), "\r\n"]))
  var unmarked = kept[..]
  while unmarked.strip_prefix("\u{feff}") is some(rest) { unmarked = rest }
  expect written.strip_prefix(concat([unmarked, "TILT={setting}\r\n"])) is some(rest)
    and rest.words().list() == figures.bytes.words().list()
}

// Spells the number whole.fraction, often with its point moved and an exponent to make up for that.
fn random_spelling(edit rng: random.Rng, whole: Int, fraction: Str) -> Text {
  prefix = ["", "+", "00"][rng.below(3)]
  if rng.chance(0.3) { return "{prefix}{whole}.{fraction}" }

  digits = "{whole}{fraction}"
  point = rng.below(digits.size + 1)
  exponent = digits.size - fraction.size - point
  marker = ["e", "E"][rng.below(2)] + if exponent < 0 { "-" } else { "+" }
  "{prefix}{digits[..point]}.{digits[point..]}{marker}{exponent.abs().zero_pad(rng.below(5))}"
}

test "only multipliers up to a million pass, so rounding loses 0.0005 cd at most" (seed: u32) {
  var rng = random.new(seed)
  whole = [999_999, 1_000_000, 1 + rng.below(10.pow(rng.below(13)))][rng.below(3)]
  fraction = ["0", "9"][rng.below(2)].repeat(rng.below(25)) + ["", "1", "5"][rng.below(3)]
  is_allowed = whole < 1_000_000 or (whole == 1_000_000 and fraction.count("0") == fraction.size)

  multiplier = random_spelling(edit rng, whole, fraction)
  value = rng.float() / 10.0.powi(rng.below(13))
  fixture = read("TILT=NONE\n1 -1 {multiplier} 2 1 1 2 0 0 0 1 1 9 0 90 0 {value} 0") catch e {
    expect not is_allowed
    expect ["multiplier", multiplier[..], "1,000,000"].all(part => e.message.contains(part))
    return
  }

  expect (F64(fixture.grid.peak()) - value).abs() * F64(fixture.header.multiplier) < 0.000_500_001
  expect is_allowed
}

test "a wrong count of tilt angles is explained" {
  expect read(
    "TILT=INCLUDE\n1 2 0 45 90 1 .9 .8\n1 1000 1 3 1 1 2 0 0 0 1 1 9\n0 45 90 0 9 5 0"
  ) fails Invalid {
    details: [
      "It declares 2 tilt angles, but seems to list 3, so all that follows may be misread.",
    ],
    ..,
  }
}

test "the tilt count is doubted just when it's wrong, wherever reading then stops" {
  angles = each("0", "0 45", "0 45 90", "0 15 30 45 60 75 90", "0 45 90 135 180")
  listed = angles.words().count()
  table = angles + " {each(0.9, 1.0, 1.1)}".repeat(listed)
  lamp = "1 1000 1 3 1 {each(1, 2)} 2 {each("0 0 0", "1 1 1")} 1 1 9 0 45 90 0 9 5"
  for declared in 1..25 {
    details = refusal_details("TILT=INCLUDE\n1 {declared} {table} {lamp}")
    expect details.any(line => line.contains("tilt")) == (declared != listed)
    expect details.any(line => line.contains("seems to list {listed},")) == (declared != listed)
  }
}

fn refusal_details(text: Str) -> List<Text> {
  _ = read(text) catch e { return e.details }
  []
}
