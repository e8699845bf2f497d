// Runs both commands with `--keep-light`.
import server/scenarios { read_file, run_command, write_file }
import ./tool { lamp, with_crlf, with_tool }

const spot = lamp("9 1", ["0 5 10 15 20 30 40 60 90", "0", "3000 2550 2000 1530 1000 300 40 4 0"])
const kept_spot = lamp("6 1", ["0 20 30 40 60 90", "0", "3019 1006 301.9 40.25 4.025 0"])
const near = lamp("4 1", ["0 30 60 90", "0", "1234.56 823.25 411.52 0"])

const troffer = lamp("4 5", [
  "0 30 60 90",
  "0 90 180 270 360",
  "1000 850 400 0",
  "1000 700 200 0",
  "1000 862 408 0",
  "1000 712 203 0",
  "1000 850 400 0",
])

const kept_troffer = lamp("4 2", ["0 30 60 90", "0 90", "1007 856.2 402.9 0", "1007 705.1 201.5 0"])

fn output_of(command: Str, input: Str = "") -> Text {
  outcome = run_command(command, input: input)
  expect outcome.exit_code == 0
  outcome.stdout
}

test "tidy scales a trimmed or folded lamp, and describes what it wrote" with scenarios {
  with_tool(() => {
    write_file("spot.ies", spot)
    write_file("troffer.ies", troffer)
    expect output_of("tidy spot.ies -e 5 --keep-light") == with_crlf(kept_spot)
    expect output_of("tidy troffer.ies -e 3 --keep-light") == with_crlf(kept_troffer)

    summary = run_command("tidy spot.ies -e 5 --keep-light").stderr
    expect summary.contains("  peak                 3000.0 cd -> 3019.0 cd\n")
    expect summary.contains("  total light          1074.8 lm\n")
    expect summary.contains("  bytes                118 -> 111\n")
  })
}

test "the multiplier and the rest of the header stay as they were spelled" with scenarios {
  with_tool(() => {
    top =
      "IESNA:LM-63-2002\n[MANUFAC] Acme\nTILT=INCLUDE\n1\n3\n0 45 90\n1.0 .95 0.90\n1 160000 2.50"
    input = "{top} 6 1 1 2 0 0 0\n1 1 12\n0 15 30 45 60 90\n0\n24000 19500 16000 11800 8000 0\n"
    expect output_of("tidy - -e 5 --keep-light", input)
      == with_crlf("{top} 2 1 1 2 0 0 0\n1 1 12\n0 90\n0\n23810 0\n")
  })
}

test "it works with a floor, and unfolded" with scenarios {
  with_tool(() => {
    wall = lamp("6 2", ["0 20 40 60 75 90", "0 90", "800 700 300 20 6 0", "800 500 100 10 2 0"])
    (along, across) = ("794.9 695.5 298.1 19.87 0", "794.9 496.8 99.36 9.936 0")
    kept = lamp("5 5", ["0 20 40 60 90", "0 90 180 270 360", along, across, along, across, along])
    expect output_of("tidy - -e 2 --floor 1 --unfold --keep-light", wall) == with_crlf(kept)
  })
}

test "a lamp whose light is already within 0.1% isn't even rounded" with scenarios {
  with_tool(() => {
    expect output_of("tidy - --keep-light", near)
      == with_crlf(lamp("2 1", ["0 90", "0", "1234.56 0"]))
  })
}

fn rows_of(options: Str) -> Text {
  output_of("library lib out -e 5 {options}").lines()[1..].join("\n")
}

test "library rewrites just the lamps whose light was off" with scenarios {
  with_tool(() => {
    write_file("lib/acme/spot.ies", spot)
    write_file("lib/acme/troffer.ies", troffer)
    write_file("lib/near.ies", near)
    write_file("lib/off.ies", lamp("3 2", ["0 45 90", "0 90", "0 0 0", "0 0 0"]))
    expect rows_of("") == """
      acme/spot.ies,written,118,102,1074.8,1068.2,30.6,30.0,1.67
      acme/troffer.ies,written,158,109,2381.8,2364.5,107.3,106.7,1.20
      near.ies,written,92,79,2819.1,2818.7,90.0,90.0,0.02
      off.ies,written,80,73,0.0,0.0,dark,dark,0.00
      """

    rows = """
      acme/spot.ies,written,118,111,1074.8,1074.8,30.6,30.0,1.15
      acme/troffer.ies,written,158,117,2381.8,2381.7,107.3,106.7,0.70
      near.ies,current,92,79,2819.1,2818.7,90.0,90.0,0.02
      off.ies,current,80,73,0.0,0.0,dark,dark,0.00
      """
    expect rows_of("--keep-light --dry-run") == rows.replace("written", "planned")
    expect rows_of("--keep-light") == rows

    expect read_file("out/acme/spot.ies") == with_crlf(kept_spot)
    expect read_file("out/acme/troffer.ies") == with_crlf(kept_troffer)
    for name in ["near.ies", "off.ies"] {
      expect read_file("out/{name}") == output_of("tidy lib/{name} -e 5")
    }

    expect output_of("check out/acme/spot.ies") == """
      out/acme/spot.ies
        symmetry             the same all around
        vertical angles      6
        horizontal angles    1
        brightness values    6
        peak                 3019.0 cd
        peak direction       0 horizontal, 0 vertical
        total light          1074.8 lm
        beam width 0-180     30.0 deg
        beam width 90-270    30.0 deg
        beam width at peak   30.0 deg
        field width 0-180    60.0 deg
        field width 90-270   60.0 deg
        field width at peak  60.0 deg

      """
  })
}
