import tasks
import server/scenarios { CommandResult, main_host, read_file, run_command, write_file }
import ./tool { lamp, tilt_table, with_crlf, with_tool }

const keywords = "[TEST] 1\n"

fn round_lamp(tilt: Str = "NONE", values: Str = "500 400 0") -> Text {
  lamp("3 1", ["0 45 90", "0", values], tilt, keywords: keywords)
}

const older_copy = with_crlf(round_lamp(values: "9 5 0"))

fn csv(rows: [Text]) -> Text {
  "file,status,bytes before,bytes after,lumens before,lumens after,beam before,beam after,"
    + "worst change\n"
    + rows.map(row => "{row}\n").join("")
}

fn files_in(folder: Str) -> List<Text> {
  paths = main_host().edit_disk(disk => disk.files.keys())
  paths
    .filter(path => path.starts_with("{folder}/"))
    .map(path => "{path[folder.size + 1..]}")
    .sorted()
}

fn is_folder(path: Str) -> Bool { main_host().edit_disk(disk => disk.is_folder(path)) }

// Returns what the command says on standard error.
fn expect_rows(command: Str, exit_code: Int, rows: [Text]) -> Text {
  outcome = run_command(command)
  expect outcome.stdout == csv(rows) and outcome.exit_code == exit_code
  outcome.stderr
}

test "a library is tidied, tried with other options, and then found current" with scenarios {
  with_tool(() => {
    circle = "0 90 180 270 360"
    spot = ["0 5 10 20 40 60 90", circle] + List.filled(5, "3000 2010 1000 30 4 1 0")
    wall = [
      "0 30 60 90",
      circle,
      "200 800 300 0",
      "200 400 100 0",
      "200 50 10 0",
      "200 402 100 0",
      "200 800 300 0",
    ]
    flood = ["0 30 60 90", "0", "1000 705 400 0"]
    write_file("lib/acme/down/Spot.IES", lamp("7 5", spot, keywords: keywords))
    write_file("lib/acme/wall.ies", lamp("4 5", wall, multiplier: "2", keywords: keywords))
    write_file("lib/acme-flood.ies", lamp("4 1", flood, keywords: keywords))
    write_file("lib/acme/._wall.ies", "not a lamp\n")
    write_file("lib/.trash/old.ies", "not a lamp\n")
    write_file("lib/acme/catalog.txt", "Spot, wall and flood\n")

    stderr = expect_rows("library lib out", 0, [
      "acme-flood.ies,written,92,93,2530.5,2522.4,100.3,100.0,0.50",
      "acme/down/Spot.IES,written,220,110,313.4,312.9,15.0,15.0,0.34",
      "acme/wall.ies,written,160,134,2151.3,2149.7,44.0,44.0,0.25",
    ])
    expect stderr
      == "3 written, 0 planned, 0 current, 0 invalid, 0 no-tilt, 0 unreadable, "
        + "0 unwritable; 472 bytes before, 337 after\n"
    _ = expect_rows("library lib out -e 5 --floor 1 --dry-run", 0, [
      "acme-flood.ies,current,92,93,2530.5,2522.4,100.3,100.0,0.50",
      "acme/down/Spot.IES,planned,220,100,313.4,365.8,15.0,15.0,0.59",
      "acme/wall.ies,current,160,134,2151.3,2149.7,44.0,44.0,0.25",
    ])
    _ = expect_rows("library lib/ ./out", 0, [
      "acme-flood.ies,current,92,93,2530.5,2522.4,100.3,100.0,0.50",
      "acme/down/Spot.IES,current,220,110,313.4,312.9,15.0,15.0,0.34",
      "acme/wall.ies,current,160,134,2151.3,2149.7,44.0,44.0,0.25",
    ])

    expect files_in("out") == ["acme-flood.ies", "acme/down/Spot.IES", "acme/wall.ies"]
    for path in files_in("out") {
      expect read_file("out/{path}") == run_command("tidy lib/{path}").stdout
    }

    checked = run_command("check out/acme/wall.ies").stdout
    expect checked.contains("total light          2149.7 lm")
    expect checked.contains("beam width at peak   44.0 deg")
  })
}

test "tilt files travel with their lamps, and a failure doesn't stop the rest" with scenarios {
  with_tool(() => {
    write_file("lib/bad.ies", lamp("4 1", ["0 45 90", "0", "500 400 0"], keywords: keywords))
    write_file("lib/hid/bay.ies", round_lamp("mh.tlt"))
    write_file(`lib/hid/bay 16", wide.ies`, round_lamp("mh.tlt", "300 280 0"))
    write_file("lib/hid/lost.ies", round_lamp("gone.tlt"))
    write_file("lib/hid/up.ies", round_lamp("../top.tlt"))
    write_file("lib/hid/mh.tlt", tilt_table)
    write_file("lib/top.tlt", tilt_table)

    stderr = expect_rows("library lib out", 1, [
      "bad.ies,invalid,,,,,,,",
      `"hid/bay 16"", wide.ies",written,86,94,1115.7,1115.7,131.8,131.8,0.00`,
      "hid/bay.ies,written,86,94,1638.6,1638.6,123.8,123.8,0.00",
      "hid/lost.ies,no-tilt,,,,,,,",
      "hid/up.ies,no-tilt,,,,,,,",
    ])
    expect stderr.contains("bad.ies: the declared counts don't match the data\n  It declares 4")
    expect stderr.contains(
      `hid/lost.ies: can't read its tilt file "lib/hid/gone.tlt": no such file`
    )
    _ = expect_rows("library out again", 0, [
      `"hid/bay 16"", wide.ies",written,94,94,1115.7,1115.7,131.8,131.8,0.00`,
      "hid/bay.ies,written,94,94,1638.6,1638.6,123.8,123.8,0.00",
    ])

    for folder in ["out", "again"] {
      expect files_in(folder) == [`hid/bay 16", wide.ies`, "hid/bay.ies", "hid/mh.tlt"]
      expect read_file("{folder}/hid/mh.tlt") == tilt_table
    }
  })
}

test "an older copy is replaced, and all else in DEST is left alone" with scenarios {
  with_tool(() => {
    write_file("lib/blocked/a.ies", round_lamp())
    write_file("lib/empty.ies", "\n")
    write_file("lib/off.ies", round_lamp(values: "0 0 0"))
    write_file("lib/round.ies", round_lamp())
    write_file("lib/untidy.ies", round_lamp())
    write_file("out/round.ies", older_copy)
    others = ["blocked", "empty.ies", "keep.txt", "untidy.ies"]
    for name in others { write_file("out/{name}", "old") }

    stderr = expect_rows("library lib out --unfold", 3, [
      "blocked/a.ies,unwritable,,,,,,,",
      "empty.ies,invalid,,,,,,,",
      "off.ies,written,80,92,0.0,0.0,dark,dark,0.00",
      "round.ies,written,84,107,1638.6,1638.6,123.8,123.8,0.00",
      "untidy.ies,unwritable,,,,,,,",
    ])
    expect stderr.contains(`blocked/a.ies: can't write "out/blocked": it isn't a folder`)
    for name in others { expect read_file("out/{name}") == "old" }
    for name in ["off.ies", "round.ies"] {
      expect read_file("out/{name}") == run_command("tidy lib/{name} --unfold").stdout
    }
  })
}

test "a bad SOURCE or an overlap is refused before anything is written" with scenarios {
  with_tool(() => {
    write_file("lib/round.ies", round_lamp())
    (operands, reason) = each(
      ("lib ./lib/../lib/small", "overlap"),
      ("lib lib/./small", "overlap"),
      ("lib lib --dry-run", "overlap"),
      ("lib .", "overlap"),
      ("lib out/../lib", "overlap"),
      ("gone out", "no such file or folder"),
      ("lib/round.ies out", "isn't a folder"),
    )
    outcome = run_command("library {operands}")
    expect outcome.exit_code == 2 and outcome.stdout == "" and outcome.stderr.contains(reason)
    expect files_in("lib") == ["round.ies"] and not is_folder("lib/small") and not is_folder("out")
  })
}

test "with no lamps there's just the heading" with scenarios {
  with_tool(() => {
    write_file("lib/catalog.txt", "")
    _ = expect_rows("library lib out", 0, [])
    expect not is_folder("out")
  })
}

fn add_lamps_with_one_tilt() {
  write_file("lib/hid/a.ies", round_lamp("mh.tlt"))
  write_file("lib/hid/b.ies", round_lamp("mh.tlt"))
  write_file("lib/hid/mh.tlt", tilt_table)
}

fn files_outside_dest() -> List<(Text, Text?)> {
  paths = main_host().edit_disk(disk => disk.files.keys()).sorted()
  paths.filter(path => not path.starts_with("out/")).map(path => (path, read_file(path)))
}

test "whatever fails, a written lamp is whole and has its tilt file" with scenarios {
  set_time_limit(120s)
  with_tool(() => {
    add_lamps_with_one_tilt()
    older: Text? = each(none, older_copy)
    if older is some(text) {
      for name in ["a.ies", "b.ies", "mh.tlt"] { write_file("out/hid/{name}", text) }
    }

    (tidied, others) = (run_command("tidy lib/hid/a.ies").stdout, files_outside_dest())
    outcome = simulate(() => run_command("library lib out"))
    for name in ["a.ies", "b.ies"] {
      saved = read_file("out/hid/{name}")
      if saved != older or outcome.exit_code == 0 or outcome.stdout.contains("{name},written") {
        expect saved == tidied and read_file("out/hid/mh.tlt") == tilt_table
      }
    }

    expect files_outside_dest() == others
    expect run_command("library lib out").exit_code == 0
    expect files_in("out") == ["hid/a.ies", "hid/b.ies", "hid/mh.tlt"]
  })
}

test "no failure hides an overlap" with scenarios {
  with_tool(() => {
    add_lamps_with_one_tilt()
    (dest, others) = (each("lib/new/small", "."), files_outside_dest())
    failing_call = each(0..60)
    main_host().edit_disk(disk => { disk.failing_calls = [failing_call] })
    outcome = run_command("library lib {dest}")
    expect outcome.exit_code == 2 and outcome.stdout == ""
    expect files_outside_dest() == others
  })
}

test "two runs at once leave each lamp as one of them wrote it" with scenarios {
  set_time_limit(120s)
  with_tool(() => {
    add_lamps_with_one_tilt()
    options = ["", "--unfold"]
    outcomes = simulate(
      only: [],
      () => tasks.map_index(2, at => run_command("library lib out {options[at]}")),
    )
    expect outcomes.all(outcome => outcome.exit_code == 0)
    expect read_file("out/hid/mh.tlt") == tilt_table

    tidied = options.map(option => run_command("tidy lib/hid/a.ies {option}").stdout)
    for name in ["a.ies", "b.ies"] {
      expect tidied.any(text => read_file("out/hid/{name}") == text)
    }
  })
}
