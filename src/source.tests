import file_details
import system { FakeDisk }
import ./ledger { Status }

with Fs, Disk, FileInfo, FileControl = FakeDisk.new()

fn add_lamp(path: Str, tilt: [u8] = "NONE") {
  Fs.write_file(path, concat(["TILT=", tilt, "\n1 -1 1 2 1 1 2 0 0 0 1 1 9 0 90 0 5 0\n"]))
}

fn paths() -> List<Text> { Source.open("lib").entries.map(entry => entry.path) }

fn refusals() -> List<(Text, Status)> {
  source = Source.open("lib")
  var refused = List<(Text, Status)>()
  for entry in source.entries {
    _ = source.read(entry) catch e { refused.push((entry.path, e.status)) }
  }

  refused
}

test "lamps are found at any depth, and hidden names are passed over" {
  for path in ["a.Ies", "b/c/d.ies", "e.ies/f.ies", ".ies", "b/._d.ies", "b/.old/g.ies", "series"] {
    add_lamp("lib/{path}")
  }

  expect paths() == ["a.Ies", "b/c/d.ies", "e.ies/f.ies"]
}

test "lamps are sorted by the bytes of their whole paths" {
  not_utf8 = system.decode_file_name([0xb0]) + ".ies"
  sorted: List<Text> = ["Z.ies", "a-b.ies", "a.ies", "a/z.ies", "a0.ies", not_utf8, "é.ies"]
  for path in sorted { add_lamp("lib/{path}") }
  expect paths() == sorted
}

test "linked lamps and folders are unreadable, and other links are passed over" {
  add_lamp("lib/real/a.ies")
  add_lamp("elsewhere/b.ies")
  file_details.make_symlink("/here/lib/real", "lib/inner")
  file_details.make_symlink("/here/elsewhere", "lib/outer")
  file_details.make_symlink("/here/elsewhere", "lib/.hidden")
  file_details.make_symlink("/here/lib/real/a.ies", "lib/link.ies")
  file_details.make_symlink("/here/elsewhere/b.ies", "lib/catalog")
  file_details.make_symlink("/here/gone", "lib/gone")
  file_details.make_symlink("/here/gone", "lib/gone.ies")
  file_details.make_symlink("/here/lib/loop", "lib/loop")
  expect paths() == ["gone.ies", "inner", "link.ies", "outer", "real/a.ies"]
  expect refusals() == paths()[..4].map(path => (path, Status.unreadable))
}

// Each of these means something in a path, on some system, or isn't UTF-8.
const odd_pieces: List<Text> = [`\`, ".", "..", ":", " ", "~", system.decode_file_name([0xb0])]

test "a link's row depends on what it leads to, however it and its folder are named" {
  name = "a{each(odd_pieces)}{each(odd_pieces)}{each(odd_pieces)}"
  add_lamp("elsewhere/b.ies")
  add_lamp("lib/{name}/a.ies")
  for start in [name, "{name}/"] {
    file_details.make_symlink("/here/elsewhere", system.any_path("lib/{start}folder"))
    file_details.make_symlink("/here/elsewhere/b.ies", system.any_path("lib/{start}file"))
    file_details.make_symlink("/here/gone", system.any_path("lib/{start}gone"))
  }

  expect Set.of(paths()) == Set.of(["{name}/a.ies", "{name}/folder", "{name}folder"])
}

test "a lamp or a folder that's forbidden is unreadable" {
  for path in ["lib/a.ies", "lib/b/c.ies", "lib/d.ies"] { add_lamp(path) }
  file_details.chmod("lib/a.ies", 0o200)
  file_details.chmod("lib/b", each(0, 0o300, 0o600))
  expect refusals() == [("a.ies", :unreadable), ("b", :unreadable)]
}

test "a tilt file is read from the lamp's own folder" {
  name: List<u8> = each("mh.tlt".bytes, ".mh".bytes, "a b.ies.tlt".bytes, [0xe9])
  path = "hid/{system.decode_file_name(name)}"
  add_lamp("lib/hid/a.ies", name)
  Fs.write_file("lib/{path}", "any bytes")
  expect Source.open("lib").read(Entry { path: "hid/a.ies" }).tilt
    == File { path, contents: "any bytes".bytes }
}

test "a tilt file that breaks the rule is refused, even if it's there" {
  for path in ["top", "hid/real", "hid/sub/t", `hid/sub\t`] { Fs.write_file("lib/{path}", "1") }
  add_lamp("lib/hid/b.IES")
  file_details.make_symlink("/here/lib/hid/real", "lib/hid/link")
  names = ["gone", "top", "../top", "sub/t", `sub\t`, "b.IES", "link", "sub", ".", "..", "real\0"]
  for name in names {
    add_lamp("lib/hid/a.ies", name)
    expect refusals() == [("hid/a.ies", :no_tilt)]
  }
}

test "a tilt file can't have a name that saves use for their drafts" {
  draft = ".a.af63dc4c8601ec8c.saving~"
  add_lamp("lib/a.ies", draft)
  Fs.write_file("lib/{draft}", "1")
  expect refusals() == [("a.ies", :no_tilt)]
}
