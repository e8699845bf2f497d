const angles = "0 45 90\n0 90\n"
const whole = angles + "900 500 0\n900 600 0"

fn explained(vertical: Count, horizontal: Count, text: Str) -> List<Text> {
  explain(Counts { vertical, horizontal }, words.split(text.bytes.split('\n').list(), 1))
}

// Leaves out the two sentences of arithmetic.
fn clues(vertical: Count, horizontal: Count, text: Str) -> Text {
  explained(vertical, horizontal, text)[2..].join(" ")
}

expect explained(3, 2, whole) == []

test "missing values are counted" {
  expect explained(3, 2, angles + "900 500 0\n900 600") == [
    "It declares 3 vertical x 2 horizontal angles, which need 6 brightness values.",
    "With the angles that makes 11 numbers, but it has 10.",
    "If the counts are right, it has 1 value too few by its end on line 4.",
  ]
  expect clues(3, 2, angles + "900 500 0")
    == "If the counts are right, it has 3 values too few by its end on line 3. That's 1 whole plane."
}

test "extra values are counted" {
  expect clues(3, 2, whole + "\n1 2")
    == "If the counts are right, it has 2 values too many, and overruns on line 5. "
      + "That's 1 for each horizontal angle."
}

test "counts that would fit are suggested" {
  fits = "The data exactly fits 3 vertical x 2 horizontal angles, so"
  expect clues(4, 2, whole) == "{fits} the vertical count may be wrong."
  expect clues(3, 5, whole) == "{fits} the horizontal count may be wrong."
  expect clues(Int.max_value(), Int.max_value(), whole) == "{fits} both counts may be wrong."

  // Swapped counts need just as many numbers.
  expect explained(2, 3, whole) == ["{fits} the counts may be swapped."]
}

test "a missing angle is noticed" {
  expect clues(3, 2, "0 90 0 90 900 500 0 900 600 0")
    == "It seems to list 2 vertical angles, ending at 90."
  expect clues(2, 3, "0 90 0 90 100 0 100 0 100 0")
    == "It seems to list 2 horizontal angles, ending at 90."
  expect clues(2, 1, "900 500") == "It seems to list no vertical angles."
  expect clues(3, 2, each("", "0 45", "0 45 90 0"))
    == "It seems to end before its brightness values begin."
}

test "every wrong pair of counts leads to the right ones" {
  (vertical, horizontal) = (each(1..13), each(1..13))
  if (vertical, horizontal) == (3, 2) { return }
  expect explained(vertical, horizontal, whole)
    .any(line => line.contains("fits 3 vertical x 2 horizontal"))
}

test "horizontal angles from 90 aren't taken for more vertical ones" {
  crosswise = "0 30 60  90 180 270" + " 900 500 0".repeat(3)
  expect clues(3, 4, crosswise)
    == "The data exactly fits 3 vertical x 3 horizontal angles, so the horizontal count may be wrong."
}

test "a circle that stops short of 360 is counted to its end" {
  expect clues(2, 5, "0 90  0 90 180 270" + " 900 0".repeat(5))
    == "It seems to list 4 horizontal angles, ending at 270."
}

test "a value that's too low to end a circle isn't taken for its last angle" {
  expect clues(2, 3, "0 90  0 90" + " 225 0".repeat(3))
    == "It seems to list 2 horizontal angles, ending at 90."
}

// Every kind of range, with vertical ones that end below, at and above a horizontal one's start.
const vertical_lists: List<Text> = ["0 30 60", "10 89", "0 45 90", "0 90 135 180", "90 180"]

const horizontal_lists: List<Text> = [
  "0", "0 45 90", "0 90 180", "90 270", "90 135 180 270", "0 120 240", "0 90 180 270",
  "0 90 180 270 360",
]

test "for any ranges and any wrong counts, the clues describe the real lists" {
  (up, around) = (each(vertical_lists), each(horizontal_lists))
  real = Counts { vertical: up.words().count(), horizontal: around.words().count() }
  text = "{up} {around}" + " {each(0, 7, 205, 900)}".repeat(Int(real.values()))
  true_clues: List<Text> = [list_clue(up, "vertical"), list_clue(around, "horizontal")]
  for vertical in 1..8 {
    for horizontal in 1..8 {
      if (vertical, horizontal) == (real.vertical, real.horizontal) { continue }
      expect explained(vertical, horizontal, text).any(line => line.contains("fits {real}"))

      // With a value too many, no counts fit.
      for line in explained(vertical, horizontal, "{text} 0") {
        if line.starts_with("It seems") { expect true_clues.has(line) }
      }
    }
  }
}

fn list_clue(list: Str, name: Str) -> Text {
  listed = list.words().list()
  "It seems to list {listed.size.with_noun("{name} angle")}, ending at {listed[listed.size - 1]}."
}
