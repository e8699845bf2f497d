fn word(text: Str) -> Word { Word { text: text.bytes, line: 1 } }

test "words are split at blanks and commas, and know their lines" {
  words = split([" 1,2\t3, ".bytes, "".bytes, "4".bytes], 7)
  expect words.map(each => (each.whole() else -1, each.line)) == [(1, 7), (2, 7), (3, 7), (4, 9)]
}

test "a number has many spellings" {
  expect word(each("0.5", ".5", "+0.50", "5E-1", "0.50000000000000011")).amount() == 0.5
  expect word(each("0", "-0.0", "6.1e-17", "-6.1e-17")).amount() == 0
  expect word(each("37", "37.0", "37.")).whole() == 37
}

test "other words aren't numbers" {
  expect word(each("NaN", "inf", "1e999", "1.2.3", "-", "0x10")).number() is none
}

expect word("1e10").amount() is none
expect word("37.5").whole() is none
expect word("360.1").angle() is none
expect word("33.33333333").angle() == 33.333333

expect word("\u{1b}[2J").is_not("a number").message
  == "line 1: expected a number, but found \"\u{fffd}[2J\""
