// Explains how a file's data differs from its declared counts. Nothing marks where one list ends
// and the next begins, so the clues are that angles rise, and that the sizes have to multiply out.
import ./axis
import ./body { is_horizontal_range, is_open_circle, rising_angles }
import ./header { Count, Counts }
import ./symmetry { Symmetry }
import ./units { Angle, plain }
import ./words { Word }

// Returns no sentences if there's no reason to doubt the counts.
pub fn explain(declared: Counts, numbers: [Word]) -> List<Text> {
  var sentences = List<Text>()
  needed = declared.angles() + declared.values()
  other = other_counts(declared, numbers)
  if numbers.size != needed {
    sentences.push("It declares {declared}, which need {declared.values()} brightness values.")
    sentences.push("With the angles that makes {needed} numbers, but it has {numbers.size}.")
    if has_angles(declared, numbers) {
      sentences.append(compare_values(declared, numbers))
    } else if other is none {
      sentences.push(compare_angles(declared, numbers))
    }
  }

  if other is some(counts) {
    sentences.push("The data exactly fits {counts}, so {likely_fault(declared, counts)}.")
  }

  sentences
}

// A tilt table is the lamp's geometry, a count, the angles and a factor for each.
pub fn explain_tilt(numbers: [Word]) -> List<Text> {
  if numbers.size < 2 { return [] }
  declared = numbers[1].whole() else return []
  rising = rising_angles(numbers[2..], 180)

  // Factors are close to 1, so they go on rising from a lone angle of 0.
  listed = if rising.last() is some(last) and last < 2 { 1 } else { rising.size }
  if listed == declared { return [] }

  angles = declared.with_noun("tilt angle")
  ["It declares {angles}, but seems to list {listed}, so all that follows may be misread."]
}

// Says whether the numbers start with valid lists of that many angles.
fn has_angles(counts: Counts, numbers: [Word]) -> Bool {
  claim if result { counts.angles() + counts.values() <= Int.max_value() }

  if counts.angles() > numbers.size { return false }
  vertical = rising_angles(numbers[..counts.vertical], 180)
  horizontal = rising_angles(numbers[counts.vertical..][..counts.horizontal], 360)
  proof axis.is_short(vertical)
  proof axis.is_short(horizontal)
  vertical.size == counts.vertical
    and horizontal.size == counts.horizontal
    and is_horizontal_range(horizontal[0], horizontal[horizontal.size - 1])
}

// Looks for different counts that account for every number.
fn other_counts(declared: Counts, numbers: [Word]) -> Counts? {
  vertical = try Count.of(likely_vertical(numbers).size)

  // Each plane takes one horizontal angle, and a value for each vertical one.
  horizontal = try Count.of((numbers.size - vertical) / (vertical + 1))
  counts = Counts { vertical, horizontal }
  fits = counts.angles() + counts.values() == numbers.size and has_angles(counts, numbers)
  if fits and counts != declared { counts } else { none }
}

fn likely_fault(declared: Counts, found: Counts) -> Str {
  if declared.vertical == found.vertical { return "the horizontal count may be wrong" }
  if declared.horizontal == found.horizontal { return "the vertical count may be wrong" }
  is_swapped = declared == Counts { vertical: found.horizontal, horizontal: found.vertical }
  if is_swapped { "the counts may be swapped" } else { "both counts may be wrong" }
}

fn compare_values(declared: Counts, numbers: [Word]) -> List<Text> {
  needed = Int(declared.angles() + declared.values())
  gap = (numbers.size - needed).abs()
  problem = if numbers.size < needed {
    "too few by its end on line {numbers[numbers.size - 1].line}"
  } else {
    "too many, and overruns on line {numbers[needed].line}"
  }

  var sentences: List<Text> = [
    "If the counts are right, it has {gap.with_noun("value")} {problem}.",
  ]
  if gap % declared.vertical == 0 {
    sentences.push("That's {(gap / declared.vertical).with_noun("whole plane")}.")
  } else if declared.horizontal > 1 and gap % declared.horizontal == 0 {
    sentences.push("That's {gap / declared.horizontal} for each horizontal angle.")
  }

  sentences
}

fn compare_angles(declared: Counts, numbers: [Word]) -> Text {
  vertical = likely_vertical(numbers)
  horizontal = rising_angles(numbers[vertical.size..], 360)
  if vertical.size + horizontal.size == numbers.size {
    return "It seems to end before its brightness values begin."
  }

  if vertical.size != declared.vertical { return describe_list(vertical, "vertical") }
  describe_list(likely_horizontal(horizontal), "horizontal")
}

// Horizontal angles from 90 to 270 go on rising from vertical ones that end below 90.
fn likely_vertical(numbers: [Word]) -> List<Angle> {
  rising = rising_angles(numbers, 270)
  if rising.last() == 270 and rising.find(90) is some(at) { return rising[..at] }
  rising_angles(numbers, 180)
}

// The first values may go on rising, so the list ends with the last angle that could end one. A
// circle that leaves out 360 ends one step short of it.
fn likely_horizontal(rising: [Angle]) -> [Angle] {
  for at, angle in reverse rising {
    is_one_short = at > 0 and angle - rising[at - 1] == 360 - angle and is_open_circle(0, angle)
    if is_one_short or Symmetry.of_range(rising[0], angle) is not none { return rising[..at + 1] }
  }

  rising
}

fn describe_list(angles: [Angle], name: Str) -> Text {
  last = angles.last() else return "It seems to list no {name} angles."
  "It seems to list {angles.size.with_noun("{name} angle")}, ending at {plain(last)}."
}
