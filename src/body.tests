fn parse(vertical: header.Count, horizontal: header.Count, text: Str) -> Grid {
  read(Counts { vertical, horizontal }, words.split(text.bytes.split('\n').list(), 1))
}

fn refusal(vertical: header.Count, horizontal: header.Count, text: Str) -> Text {
  _ = parse(vertical, horizontal, text) catch e { return e.message }
  "accepted"
}

test "lines may wrap anywhere" (breaks: [Bool; 11]) {
  var text = ""
  for at, number in [0, 45, 90, 0, 90, 9, 5, 1, 9, 6, 2] {
    text.add(if breaks[at] { "{number}\n" } else { "{number} " })
  }

  expect parse(3, 2, text) == Grid([0, 45, 90], [0, 90], [[9, 5, 1], [9, 6, 2]])
}

test "only the right number of values is accepted" {
  count = each(0..14)
  expect (refusal(3, 2, "0 45 90 0 90" + " 5".repeat(count)) == "accepted") == (count == 6)
}

test "a circle that stops short of 360 is closed" {
  expect parse(2, 3, "90 180  0 120 240  1 2  3 4  5 6")
    == Grid([90, 180], [0, 120, 240, 360], [[1, 2], [3, 4], [5, 6], [1, 2]])
}

// The claims share this rule with the code.
test is_horizontal_range {
  0, 0          => true
  0, 90         => true
  0, 179.999999 => false
  0, 180        => true
  0, 180.000001 => false
  0, 239.999999 => false
  0, 240        => true
  0, 359.999999 => true
  0, 360        => true
  0.000001, 270 => false
  90, 90        => false
  90, 270       => true
  90, 360       => false
}

expect not is_open_circle(0, each(180, 360))

test "wrong angles and values are named" {
  expect refusal(1, 1, "0 0 5") == "a beam needs at least two vertical angles"
  expect refusal(2, 1, "-90 90 0 5 5")
    == `line 1: expected a vertical angle from 0 to 180, but found "-90"`
  expect refusal(2, 1, "0\n181 0 5 5")
    == `line 2: expected a vertical angle above 0 and up to 180, but found "181"`
  expect refusal(2, 2, "0 90 0 0 5 5 5 5")
    == `line 1: expected a horizontal angle above 0 and up to 360, but found "0"`
  expect refusal(2, 2, "0 90\n0 45 5 5 5 5") == "line 2: the horizontal angles run from 0 to 45"
  expect refusal(2, 1, "0 90 0 5 -1")
    == `line 1: expected a brightness from 0 to 9 billion, but found "-1"`
}
