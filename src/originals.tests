// Points both commands at files that may be originals.
import file_details
import server/scenarios { CommandResult, main_host, read_file, run_command, write_file }
import ./tool { lamp, tilt_table, with_crlf, with_tool }

const flood = lamp("4 1", ["0 30 60 90", "0", "1000 705 400 0"])
const small_flood = with_crlf(lamp("3 1", ["0 60 90", "0", "1000 400 0"]))
const bay = lamp("3 1", ["0 45 90", "0", "500 400 0"], "mh.tlt")

fn all_files() -> Map<Text, List<u8>> { main_host().edit_disk(disk => disk.files) }

test "swapping a library's folders changes no file" with scenarios {
  with_tool(() => {
    write_file("small/flood.ies", small_flood)
    write_file("small/hid/bay.ies", with_crlf(bay))
    write_file("small/hid/mh.tlt", "1\n2\n0 90\n1.0 0.90\n")
    write_file("small/miscounted.ies", small_flood)
    write_file("lib/flood.ies", flood)
    write_file("lib/hid/bay.ies", bay)
    write_file("lib/hid/mh.tlt", tilt_table)
    write_file("lib/miscounted.ies", flood.replace(" 4 1 ", " 5 1 "))

    files = all_files()
    outcome = run_command("library small lib {each("", "--dry-run")}")
    expect outcome.exit_code == 3 and all_files() == files
    expect outcome.stdout.lines()[1..] == [
      "flood.ies,unwritable,,,,,,,",
      "hid/bay.ies,unwritable,,,,,,,",
      "miscounted.ies,unwritable,,,,,,,",
    ]
    expect outcome.stderr.lines()[0]
      == "iesnorm: flood.ies: lib/flood.ies isn't in the tidy form, so it may be an original. "
        + "You must remove it to have it replaced."
  })
}

test "a library replaces just the files that are empty or tidy, and carries on" with scenarios {
  with_tool(() => {
    for name in ["crlf", "empty", "new", "padded", "same", "unfolded"] {
      write_file("lib/{name}.ies", flood)
    }

    (crlf, padded) = (small_flood.replace("0 60 90", "0.0 60.0 90.0"), small_flood + "\r\n")
    plane = "1000 705 400 0"
    write_file("out/crlf.ies", crlf)
    write_file("out/empty.ies", "")
    write_file("out/padded.ies", padded)
    write_file("out/same.ies", small_flood)
    write_file("out/unfolded.ies", with_crlf(lamp("4 2", ["0 30 60 90", "0 360", plane, plane])))

    outcome = run_command("library lib out")
    expect outcome.exit_code == 3 and outcome.stderr.count("may be an original") == 2
    expect outcome.stdout.lines()[1..] == [
      "crlf.ies,unwritable,,,,,,,",
      "empty.ies,written,83,83,2530.5,2522.4,100.3,100.0,0.50",
      "new.ies,written,83,83,2530.5,2522.4,100.3,100.0,0.50",
      "padded.ies,unwritable,,,,,,,",
      "same.ies,current,83,83,2530.5,2522.4,100.3,100.0,0.50",
      "unfolded.ies,written,83,83,2530.5,2522.4,100.3,100.0,0.50",
    ]
    expect read_file("out/crlf.ies") == crlf and read_file("out/padded.ies") == padded
    for name in ["empty", "new", "unfolded"] { expect read_file("out/{name}.ies") == small_flood }
  })
}

test "a tilt file is replaced if any lamp that names it may be saved" with scenarios {
  with_tool(() => {
    high = lamp("3 1", ["0 45 90", "0", "500 410 0"], "mh.tlt")
    low = lamp("3 1", ["0 45 90", "0", "300 280 0"], "mh.tlt")
    retired = lamp("4 1", ["90 120 150 180", "0", "0 200 700 1000"])
    write_file("lib/bay.ies", high)
    write_file("lib/low.ies", low)
    write_file("lib/mine.ies", high)
    write_file("lib/mh.tlt", tilt_table)
    write_file("out/bay.ies", with_crlf(high))
    write_file("out/low.ies", with_crlf(low))
    write_file("out/mine.ies", high)
    write_file("out/retired.ies", with_crlf(retired))
    write_file("out/mh.tlt", "1\n2\n0 90\n1.0 0.80\n")

    var expected = all_files()
    expected["out/mh.tlt"] = tilt_table.bytes
    for (option, status) in [("", "written"), ("--dry-run", "current")] {
      outcome = run_command("library lib out {option}")
      expect outcome.exit_code == 3 and outcome.stderr.contains("may be an original")
      expect outcome.stdout.lines()[1..] == [
        "bay.ies,{status},77,84,1671.8,1671.8,125.1,125.1,0.00",
        "low.ies,{status},77,84,1115.7,1115.7,131.8,131.8,0.00",
        "mine.ies,unwritable,,,,,,,",
      ]
      expect all_files() == expected
    }
  })
}

test "--out can't be the input, even if that's tidy" with scenarios {
  with_tool(() => {
    write_file("neat.ies", with_crlf(lamp("3 1", ["0 45 90", "0", "900 460 0"])))
    files = all_files()
    expect run_command("tidy neat.ies -e 5 -o ./neat.ies")
      == CommandResult { exit_code: 2, stderr: "iesnorm: --out would overwrite the original\n" }
    expect all_files() == files
  })
}

fn refusal(path: Str) -> CommandResult {
  stderr = "iesnorm: {path} isn't in the tidy form, so it may be an original. "
    + "You must remove it to have it replaced.\n"
  CommandResult { exit_code: 2, stderr }
}

test "a pipeline doesn't replace the original that it began with" with scenarios {
  with_tool(() => {
    write_file("flood.ies", flood)
    expect run_command("tidy - -o flood.ies", input: small_flood) == refusal("flood.ies")
    expect read_file("flood.ies") == flood
  })
}

test "--out doesn't replace a tilt file" with scenarios {
  with_tool(() => {
    write_file("bay.ies", bay)
    write_file("mh.tlt", tilt_table)
    expect run_command("tidy bay.ies -o mh.tlt") == refusal("mh.tlt")
    expect read_file("mh.tlt") == tilt_table
  })
}

test "an --out that can't be read stays, even if it's a copy of the input" with scenarios {
  with_tool(() => {
    older: Text = each("", flood, small_flood)
    write_file("old.ies", older)
    main_host().edit_disk(disk => {
      with Fs, Disk, FileInfo, FileControl = edit disk { file_details.chmod("old.ies", 0o200) }
    })

    files = all_files()
    stderr = "iesnorm: can't read old.ies: access is denied, so it may be an original. "
      + "You must remove it to have it replaced.\n"
    expect run_command("tidy - -o old.ies", input: flood) == CommandResult { exit_code: 2, stderr }
    expect all_files() == files
  })
}

test "--out replaces a file that's empty or tidy" with scenarios {
  with_tool(() => {
    older: Text = each("", with_crlf(flood.replace("1000 705 400", "900 600 300")))
    write_file("old.ies", older)
    expect run_command("tidy - -o old.ies", input: flood).exit_code == 0
    expect read_file("old.ies") == small_flood
  })
}

test "what's written with any options can be replaced with any others" with scenarios {
  with_tool(() => {
    write_file("lib/a.ies", lamp("3 3", ["0 45 90", "0 120 240", "900 470 0 ".repeat(3)]))
    options = ["-e 0", "-e 5 --keep-light", "--floor 50", "--unfold"]
    (first, second) = (each(options), each(options))
    for command in [
      "library lib out {first}",
      "tidy lib/a.ies -o out/a.ies {second}",
      "library lib out {first}",
    ] {
      expect run_command(command).exit_code == 0
    }

    expect read_file("out/a.ies") == run_command("tidy lib/a.ies {first}").stdout
  })
}
