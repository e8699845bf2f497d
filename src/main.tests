import server/scenarios {
  CommandResult, check_all_or_nothing, check_concurrent, main_host, read_file, run_command,
  write_file,
}
import ./tool { lamp, with_crlf, with_tool }

// A full circle whose quadrants are alike, to within half a percent.
const oval = """
  IESNA:LM-63-2002
  [MANUFAC] Example
  TILT=NONE
  1 -1 2 4 5 1 2 0.1 0.1
  0 1.0 1.0 12 0 20 40 90 0 90
  180 270 360 200 100 0 0 200 200 200 0 200
  100.5 0 0 200 200 200 0 200 100 0 0
  """

const oval_report = """
  oval.ies
    symmetry             none
    vertical angles      4
    horizontal angles    5
    brightness values    20
    peak                 400.0 cd
    peak direction       0 horizontal, 0 vertical
    total light          842.1 lm
    beam width 0-180     40.1 deg
    beam width 90-270    130.0 deg
    beam width at peak   40.1 deg
    field width 0-180    72.0 deg
    field width 90-270   170.0 deg
    field width at peak  72.0 deg

  """

const short_complaint = """
  iesnorm: short.ies: the declared counts don't match the data
    It declares 4 vertical x 5 horizontal angles, which need 20 brightness values.
    With the angles that makes 29 numbers, but it has 28.
    If the counts are right, it has 1 value too few by its end on line 7.

  """

const ovals: List<(Str, [u8])> = [("oval.ies", oval), ("short.ies", oval.trim_suffix(" 0"))]

test "check reports on a file, or on standard input" with scenarios {
  with_tool(files: ovals, () => {
    expect run_command("check oval.ies") == CommandResult { stdout: oval_report }
    expect run_command("check -", input: oval).stdout
      == oval_report.replace("oval.ies", "standard input")
  })
}

test "check explains a bad file, and carries on" with scenarios {
  with_tool(files: ovals, () => {
    expect run_command("check short.ies oval.ies")
      == CommandResult { exit_code: 1, stdout: oval_report, stderr: short_complaint }
    expect run_command("check x")
      == CommandResult { exit_code: 2, stderr: "iesnorm: x: no such file or folder\n" }
    expect run_command("check").exit_code == 2
  })
}

// Its beam points between the 0-180 and 90-270 cuts.
const aimed = """
  IESNA:LM-63-2002
  TILT=NONE
  1 -1 1 4 5 1 2 0 0 0
  1 1 10
  0 30 60 90
  0 45 90 135 180
  0 0 0 0
  0 1000 0 0
  0 0 0 0
  0 0 0 0
  0 0 0 0
  """

const aimed_report = """
  aimed.ies
    symmetry             mirrored in the 0-180 plane
    vertical angles      4
    horizontal angles    5
    brightness values    20
    peak                 1000.0 cd
    peak direction       45 horizontal, 30 vertical
    total light          401.9 lm
    beam width 0-180     dark
    beam width 90-270    dark
    beam width at peak   30.0 deg
    field width 0-180    dark
    field width 90-270   dark
    field width at peak  54.0 deg

  """

test "check says where an aimed beam points, and how wide it is" with scenarios {
  with_tool(() => {
    write_file("aimed.ies", aimed)
    expect run_command("check aimed.ies") == CommandResult { stdout: aimed_report }
  })
}

test "check reads an uplight whose lines end with CR alone" with scenarios {
  with_tool(() => {
    uplight = lamp("4 1", ["90 120 150 180", "0", "0 200 700 1000"]).replace("\n", "\r")
    stdout = """
      standard input
        symmetry             the same all around
        vertical angles      4
        horizontal angles    1
        brightness values    4
        peak                 1000.0 cd
        peak direction       0 horizontal, 180 vertical
        total light          1965.5 lm
        beam width 0-180     84.0 deg
        beam width 90-270    84.0 deg
        beam width at peak   84.0 deg
        field width 0-180    150.0 deg
        field width 90-270   150.0 deg
        field width at peak  150.0 deg

      """
    expect run_command("check -", input: uplight) == CommandResult { stdout }
  })
}

test "check exits with the highest code of any of its files" with scenarios {
  with_tool(() => {
    write_file("swapped.ies", lamp("2 3", ["0 45 90", "0 90", "900 500 0", "900 600 0"]))
    write_file("typeb.ies", lamp("3 1", ["0 45 90", "0", "900 500 0"]).replace("3 1 1", "3 1 2"))
    run = run_command("check swapped.ies gone.ies typeb.ies")
    expect run.exit_code == 2 and run.stdout == ""
    for clue in ["exactly fits", "no such file", "type B"] { expect run.stderr.contains(clue) }
  })
}

const tidy_oval = with_crlf("""
  IESNA:LM-63-2002
  [MANUFAC] Example
  TILT=NONE
  1 -1 2 3 2 1 2 0.1 0.1 0
  1.0 1.0 12
  0 40 90
  0 90
  200 0 0
  200 200 0

  """)

test "tidy folds and trims, and says what changed" with scenarios {
  with_tool(files: ovals, () => {
    run = run_command("tidy oval.ies -o small.ies")
    expect run.exit_code == 0 and run.stdout == ""
    expect read_file("small.ies") == tidy_oval
    expect run.stderr.contains("  brightness values    20 -> 6\n  peak                 400.0 cd\n")
    expect run.stderr.ends_with("  bytes                {oval.size} -> {tidy_oval.size}\n")
    expect run_command("tidy -", input: oval).stdout == tidy_oval
  })
}

test "tidy respells a messy file, and closes its circle" with scenarios {
  with_tool(() => {
    messy = "\u{feff}IESNA:LM-63-2002  \nTILT=NONE\n1,-1,1,3.0,3,1,2,0,0,0,1,1,12\n"
      + "0.00 4.5e1 90 0 120\n240 9e2 700.50 0 900\n300 0 900 100 6.1e-17\n\u{1a}"
    write_file("messy.ies", messy)
    lines = ["0 45 90", "0 120 240 360", "900 700.5 0", "900 300 0", "900 100 0", "900 700.5 0"]
    run = run_command("tidy messy.ies -e 0")
    expect run.exit_code == 0 and run.stdout == with_crlf(lamp("3 4", lines))
  })
}

test "tidy trims a lamp from 90 to 270, and keeps that range" with scenarios {
  with_tool(() => {
    planes = ["600 700 800 0", "600 600 600 0", "600 500 400 0", "600 350 100 0"]
    write_file("street.ies", lamp("4 4", ["0 30 60 90", "90 135 180 270"] + planes))
    trimmed = lamp("3 3", ["0 60 90", "90 180 270", "600 800 0", "600 400 0", "600 100 0"])
    run = run_command("tidy street.ies")
    expect run.exit_code == 0 and run.stdout == with_crlf(trimmed)
    expect run.stderr.contains("mirrored in the 90-270 plane")
  })
}

test "tidy wraps each long plane of an unfolded lamp" with scenarios {
  with_tool(() => {
    angles = "0 5 10 15 20 25 30 35 40 45 50 55 60 65 70 75 80 85 90"
    front = "20000.25 19950.25 19800.25 19550.25 19200.25 18750.25 18200.25 17550.25 16800.25 "
      + "15950.25 15000.25 13950.25 12800.25\n11550.25 10200.25 8750.25 7200.25 5550.25 3800.25"
    back = "20000.25 19970.25 19880.25 19730.25 19520.25 19250.25 18920.25 18530.25 18080.25 "
      + "17570.25 17000.25 16370.25 15680.25\n14930.25 14120.25 13250.25 12320.25 11330.25 10280.25"
    unwrapped = lamp("19 2", [angles, "0 180", front.replace("\n", " "), back.replace("\n", " ")])
    write_file("wide.ies", unwrapped)
    run = run_command("tidy wide.ies --error 0 --unfold")
    expect run.exit_code == 0
    expect run.stdout == with_crlf(lamp("19 3", [angles, "0 180 360", front, back, front]))
  })
}

test "the options choose the angles" with scenarios {
  with_tool(files: ovals, () => {
    expect angles_from("--error 0.4") == "0 20 40 90 / 0 90 180"
    expect angles_from("--error 0 --floor 0.24") == "0 20 40 90 / 0 90 180"
    expect angles_from("--error 0 --floor 0.25") == "0 40 90 / 0 90"
    expect angles_from("--unfold") == "0 40 90 / 0 90 180 270 360"
    expect run_command("tidy oval.ies --error {each("-1", "101", "x")}").exit_code == 2
  })
}

fn angles_from(options: Str) -> Text {
  run_command("tidy oval.ies {options}").stdout.lines()[5..7].join(" / ")
}

test "a refused run changes no file" with scenarios {
  with_tool(files: ovals, () => {
    expect run_command("tidy oval.ies -o ./oval.ies")
      == CommandResult { exit_code: 2, stderr: "iesnorm: --out would overwrite the original\n" }
    expect run_command("tidy short.ies -o oval.ies")
      == CommandResult { exit_code: 1, stderr: short_complaint }
    expect run_command("tidy oval.ies -o nowhere/small.ies").exit_code == 3
    expect read_file("oval.ies") == oval
  })
}

test "both commands refuse a multiplier above a million" with scenarios {
  with_tool(() => {
    for multiplier in ["9e9", "1000000.5"] {
      write_file("tiny.ies", lamp("3 1", ["0 45 90", "0", "4e-10 2e-10 0"], multiplier: multiplier))
      stderr = "iesnorm: tiny.ies: line 3: expected a multiplier from 0.000000001 to 1,000,000, "
        + "but found \"{multiplier}\"\n"
      for command in ["tidy tiny.ies", "tidy tiny.ies -o out.ies", "check tiny.ies"] {
        expect run_command(command) == CommandResult { exit_code: 1, stderr }
      }
    }

    expect read_file("out.ies") is none
  })
}

test "a multiplier of exactly a million is accepted, and values are still rounded" with scenarios {
  with_tool(() => {
    input = lamp("3 1", ["0 45 90", "0", "0.001 0.0007 6.1e-17"], multiplier: "1e6")
    run = run_command("tidy -", input: input)
    expect run.exit_code == 0
    expect run.stdout == with_crlf(input.replace("6.1e-17", "0"))
    expect run.stderr.contains("  peak direction       0 horizontal, 0 vertical\n")
  })
}

test "every command refuses angles that end near 180, or short of 240" with scenarios {
  with_tool(() => {
    last = each("179.99998", "180.00002", "239.999999")
    write_file("lib/a.ies", lamp("3 3", [
      "0 45 90",
      "0 90 {last}",
      "100 100 0",
      "100 1000 0",
      "100 100 0",
    ]))
    for command in ["check lib/a.ies", "tidy lib/a.ies", "library lib out"] {
      run = run_command(command)
      expect run.exit_code == 1 and run.stderr.contains("angles run from 0 to {last}\n")
    }
  })
}

test "a half circle is accepted, and so is a circle in thirds" with scenarios {
  with_tool(() => {
    half = lamp("3 3", ["0 45 90", "0 90 180", "100 100 0", "100 1000 0", "100 100 0"])
    thirds = lamp("3 3", ["0 45 90", "0 120 240", "100 100 0", "100 824 0", "100 100 0"])
    expect run_command("check -", input: half).stdout.contains(" 1885.2 lm\n")
    expect run_command("check -", input: thirds).stdout == """
      standard input
        symmetry             none
        vertical angles      3
        horizontal angles    4
        brightness values    12
        peak                 824.0 cd
        peak direction       120 horizontal, 45 vertical
        total light          1193.7 lm
        beam width 0-180     51.2 deg
        beam width 90-270    49.1 deg
        beam width at peak   48.1 deg
        field width 0-180    154.7 deg
        field width 90-270   146.6 deg
        field width at peak  138.4 deg

      """
  })
}

test "an original that's piped in isn't overwritten" with scenarios {
  with_tool(files: ovals, () => {
    expect run_command("tidy - -o oval.ies", input: oval)
      == CommandResult { exit_code: 2, stderr: "iesnorm: --out would overwrite the original\n" }
    expect read_file("oval.ies") == oval
  })
}

test "a piped run replaces another tidy lamp, and can be repeated" with scenarios {
  with_tool(() => {
    write_file("out.ies", tidy_oval.replace("Example", "Another"))
    for input in [oval, oval, tidy_oval] {
      expect run_command("tidy - -o out.ies", input: input).exit_code == 0
      expect read_file("out.ies") == tidy_oval
    }
  })
}

test "whatever fails, the output is the old file or the new one" with scenarios {
  with_tool(files: ovals, () => {
    write_file("out.ies", tidy_oval.replace("Example", "Another"))
    check_all_or_nothing("tidy oval.ies -o out.ies")
  })
}

test "two runs with one output act as if they took turns" with scenarios {
  with_tool(
    files: ovals,
    () => check_concurrent("tidy oval.ies -o out.ies", "tidy oval.ies --unfold -o out.ies"),
  )
}

test "damage to any byte is handled" {
  set_time_limit(120s)
  for at in 0..oval.size {
    for byte in "09 .-e\n,".bytes {
      var contents = copy oval.bytes
      contents[at] = byte
      expect_refused_or_tidied(contents)
    }

    expect_refused_or_tidied(oval.bytes[..at])
  }
}

fn expect_refused_or_tidied(contents: [u8]) {
  original = ies.read(contents) catch _ { return }
  settings = Settings { error: 1, floor: 0, unfold: false, keep_light: false }
  tidied = tidying.rewrite(original, settings)
  expect ies.read(tidied.contents) == tidied.fixture
  expect not report.compare(original, tidied.fixture, 0, 0).contains("NaN")
}
