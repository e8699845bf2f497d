const figures = "1 -1 2.50 3 1 1 2 0.1 0.2 0 1 1.10000 12"

fn refusal(text: Str) -> Text {
  _ = read(text) catch e { return e.message }
  "accepted"
}

test "the header is kept as it's spelled, whatever ends the lines" {
  newline = each("\n", "\r\n", "\r")
  text = "\u{feff}IES:LM-63-2019\n[TEST] TILT=5  \n TILT = none\n{figures} 0\n45\n\u{1a}".replace(
    "\n",
    newline,
  )
  sections = read(text)
  expect sections.header == Header {
    keywords: ["IES:LM-63-2019".bytes, "[TEST] TILT=5".bytes],
    tilt: :ignored,
    lamps: ["1", "-1", "2.50"],
    dimensions: ["2", "0.1", "0.2", "0"],
    power: ["1", "1.10000", "12"],
    multiplier: 2.5,
  }

  expect sections.counts == Counts { vertical: 3, horizontal: 1 }
  expect sections.body.map(word => word.line) == [4, 5]
}

test "tilt data is in the file, or named" {
  expect read("TILT=INCLUDE\n1\n2\n0 90\n1.0 .9 {figures}").header.tilt
    == :included("1", ["0", "90"], ["1.0", ".9"])
  expect read("TILT=lamp.tlt\n{figures}").header.tilt == :in_file("lamp.tlt".bytes)
}

test "a damaged header is explained" {
  expect refusal("") == "there's no TILT= line, so this isn't an IES file"
  expect refusal("TILT=") == "TILT= needs NONE, INCLUDE or a file's name"
  expect refusal("TILT=INCLUDE\n1") == "the file ends inside its tilt table"
  expect refusal("TILT=INCLUDE\n1 9e18 {figures}") == "the file ends inside its tilt table"
  expect refusal("TILT=NONE\n1 2")
    == "the file ends after 2 of the 13 numbers that describe the lamp"
  expect refusal("TILT=NONE\n{figures}\n1O") == `line 3: expected a number, but found "1O"`
}

test "a wrong figure is named" {
  expect refusal("TILT=NONE\n1 1 1 3 1 2 2 0 0 0 1 1 5")
    == "line 2: this is type B photometry, and only type C is supported"
  expect refusal("TILT=NONE\n1 1 1 3 1 4 2 0 0 0 1 1 5")
    == `line 2: expected a photometric type of 1, 2 or 3, but found "4"`
  expect refusal("TILT=NONE\n1 1 1 3 0 1 2 0 0 0 1 1 5")
    == `line 2: expected a count of horizontal angles, but found "0"`
  expect refusal("TILT=NONE\n1 1 0 3 1 1 2 0 0 0 1 1 5")
    == `line 2: expected a multiplier from 0.000000001 to 1,000,000, but found "0"`
}

test "the multiplier's limit applies before it's rounded" {
  allowed = each("1000000", "1000000.000000000000", "999999.99999999999999", "1E0006")
  expect read("TILT=NONE\n{figures.replace("2.50", allowed)}").header.multiplier == 1_000_000

  over = each("1000000.000000001", "1000000.00000000000001", "1.00000000000000000001e6", "1e10")
  expect refusal("TILT=NONE\n{figures.replace("2.50", over)}")
    == "line 2: expected a multiplier from 0.000000001 to 1,000,000, but found \"{over}\""
}

test "a long multiplier is quoted in full" {
  long = "004828543129880000000000.0000000000001e-010"
  expect refusal("TILT=NONE\n{figures.replace("2.50", long)}").ends_with("found \"{long}\"")
}
