// All that comes before a file's angles. It's kept as it was spelled, to be written out again.
import ./units { Amount }
import ./words { Invalid, Word }

pub type Tilt =
  | ignored
  | in_file(name: List<u8>)
  | included(geometry: Text, angles: List<Text>, factors: List<Text>)

pub data Header {
  keywords: List<List<u8>>,  // These are bytes, since many files aren't UTF-8.
  tilt: Tilt,
  lamps: List<Text>,  // their number, the lumens of each, and the multiplier
  dimensions: List<Text>,  // the unit, width, length and height
  power: List<Text>,  // the ballast factor, a field that differs between editions, and the watts
  multiplier: Multiplier,
}

// Values are rounded to 9 places, and the multiplier magnifies that, to 0.0005 cd at this limit.
pub type Multiplier = Amount where 0 < it <= 1_000_000

pub type Count = Int where it >= 1
pub data Counts { vertical: Count, horizontal: Count }

pub Counts is Shown {
  fn text(self) -> Text { "{@vertical} vertical x {@horizontal} horizontal angles" }
}

// These are wide, since a damaged file can declare any counts.
pub fn Counts.angles(self) -> i128 { i128(@vertical) + @horizontal }
pub fn Counts.values(self) -> i128 { i128(@vertical) * @horizontal }

// The body is the angles and the brightness values.
pub data Sections { header: Header, counts: Counts, body: List<Word> }

const byte_order_mark = "\u{feff}"
const dos_end_of_file = 0x1a
const figure_count = 13

pub fn read(contents: [u8]) -> Sections {
  lines = split_lines(contents)
  tilt_at = lines.find_where(line => tilt_setting(line) is not none)
    else fail Invalid { message: "there's no TILT= line, so this isn't an IES file" }
  setting = tilt_setting(lines[tilt_at]) else panic("this is the TILT line")

  var rest = words.split(lines[tilt_at + 1..], tilt_at + 2)
  if rest.first_where(word => word.number() is none) is some(word) { fail word.is_not("a number") }

  tilt = read_tilt(setting, edit rest)
  if rest.size < figure_count {
    fail Invalid {
      message: "the file ends after {rest.size} of the {figure_count} numbers that describe the lamp",
    }
  }

  check_type(rest[5])
  header = Header {
    keywords: lines[..tilt_at].map(line => copy line),
    tilt,
    lamps: spellings(rest[..3]),
    dimensions: spellings(rest[6..10]),
    power: spellings(rest[10..figure_count]),
    multiplier: read_multiplier(rest[2]),
  }

  counts = Counts {
    vertical: read_count(rest[3], "vertical angles"),
    horizontal: read_count(rest[4], "horizontal angles"),
  }

  rest.remove_range(0, figure_count)
  Sections { header, counts, body: rest }
}

// Returns the words from the start of the tilt table on, which are none unless it's included.
pub fn tilt_words(contents: [u8]) -> List<Word> {
  lines = split_lines(contents)
  for at, line in lines {
    setting = tilt_setting(line) else continue
    return if is_included(setting) { words.split(lines[at + 1..], at + 2) } else { [] }
  }

  []
}

// Lines end with LF or CR LF, or with CR in a file that has no LF.
fn split_lines(contents: [u8]) -> List<[u8]> {
  var text = contents.trim_end()
  while text.strip_prefix(byte_order_mark) is some(rest) { text = rest }
  while text.last() == dos_end_of_file { text = text[..text.size - 1] }
  text.split(if text.has('\n') { '\n' } else { '\r' }).map(line => line.trim_end())
}

fn tilt_setting(line: [u8]) -> [u8]? {
  (name, setting) = line.cut('=')
  if name.trim() == "TILT".bytes { (try setting).trim() } else { none }
}

fn is_included(setting: [u8]) -> Bool { setting.equals_no_case_ascii("INCLUDE") }

// Removes the tilt table from the start of `rest`, if the setting says that there's one.
fn read_tilt(setting: [u8], edit rest: List<Word>) -> Tilt {
  if setting.is_empty() {
    fail Invalid { message: "TILT= needs NONE, INCLUDE or a file's name" }
  }

  if setting.equals_no_case_ascii("NONE") { return :ignored }
  if not is_included(setting) { return :in_file(setting) }

  cut_short = Invalid { message: "the file ends inside its tilt table" }
  if rest.size < 2 { fail cut_short }
  pairs = read_count(rest[1], "tilt angles")
  if pairs > (rest.size - 2) / 2 { fail cut_short }

  numbers = spellings(rest[..2 + 2 * pairs])
  rest.remove_range(0, numbers.size)
  :included(numbers[0], numbers[2..2 + pairs], numbers[2 + pairs..])
}

fn check_type(word: Word) {
  letter = match word.whole() {
    some(1) => return
    some(2) => "B"
    some(3) => "A"
    else => fail word.is_not("a photometric type of 1, 2 or 3")
  }

  fail Invalid {
    message: "line {word.line}: this is type {letter} photometry, and only type C is supported",
  }
}

fn read_multiplier(word: Word) -> Multiplier {
  if word.amount() is some(amount)
      and Multiplier.of(amount) is some(multiplier)
      and not rounds_down_to_a_million(word) {
    return multiplier
  }

  // It's quoted in full, since its last digit or its exponent may be what's wrong.
  fail word.is_not("a multiplier from 0.000000001 to 1,000,000", max_bytes: word.text.size)
}

// A multiplier is written out as it was spelled, so 1000000.0000000001 has to count as too large.
fn rounds_down_to_a_million(word: Word) -> Bool {
  // Wherever its point is, a number this near a million has the digits 999... if it's below, and
  // 1000... otherwise. So it's above just if its first nonzero digit is 1, and another follows.
  nonzero = word.text.lower_ascii().cut('e').0.filter(byte => byte is '1'..='9')
  word.amount() == 1_000_000 and nonzero.size > 1 and nonzero[0] == '1'
}

fn read_count(word: Word, what: Str) -> Count {
  if word.whole() is some(count) and count >= 1 { return count }
  fail word.is_not("a count of {what}")
}

fn spellings(numbers: [Word]) -> List<Text> { numbers.map(word => word.text.utf8_lossy()) }
