const figures = Figures {
  original: Measures { file_size: 220, lumens: 313.44, beam: 15 },
  tidied: Measures { file_size: 110, lumens: 0.0, beam: none },
  worst_change: 0.5,
}

fn failed(path: Str, status: Status) -> Row { Row { path, status, figures: none } }

test "a row has seven figures, or seven empty cells" {
  expect Row { path: "a/b.ies", status: :written, figures }.line()
    == "a/b.ies,written,220,110,313.4,0.0,15.0,dark,0.50\n".bytes
  expect failed("a.ies", :no_tilt).line() == "a.ies,no-tilt,,,,,,,\n".bytes
}

test "a name is quoted only for a comma, a quote or a line break" {
  expect quoted(" =a b;\t'é") == " =a b;\t'é".bytes
  expect quoted(`16" "a`) == `"16"" ""a"`.bytes
  name = each("a,b", "a\nb", "a\rb")
  expect quoted(name) == "\"{name}\"".bytes
}

test "a name that isn't UTF-8 keeps its bytes" {
  name: List<u8> = ['a', 0xe9]
  expect failed(system.decode_file_name(name), :invalid).line()
    == concat([name, ",invalid,,,,,,,\n"])
}

test "the totals count every status, and the highest exit code wins" {
  rows: List<Row> = [
    Row { path: "a.ies", status: :written, figures },
    failed("b.ies", :unwritable),
    Row { path: "c.ies", status: :current, figures },
    failed("d.ies", :invalid),
    failed("e.ies", :invalid),
  ]
  expect totals(rows)
    == "1 written, 0 planned, 1 current, 2 invalid, 0 no-tilt, 0 unreadable, "
      + "1 unwritable; 440 bytes before, 220 after"
  expect exit_code(rows) == 3 and exit_code([]) == 0
}
