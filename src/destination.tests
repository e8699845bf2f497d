import file_details
import system { FakeDisk }

const tidy_lamp = "TILT=NONE\r\n1 -1 1 2 1 1 2 0 0 0\r\n1 1 9\r\n0 90\r\n0\r\n5 0\r\n"

fn disk_with_library() -> FakeDisk {
  var disk = FakeDisk.new()
  disk.write_file("lib/hid/a.ies", tidy_lamp)
  disk
}

with Fs, Disk, FileInfo, FileControl = disk_with_library()

fn Destination.put(edit self, name: Str) -> Status {
  lamp = File { path: "hid/{name}", contents: "lamp".bytes }
  @update(Source.open("lib"), lamp, File { path: "hid/mh.tlt", contents: "tilt".bytes })
}

// Returns the statuses of two lamps that share a tilt file.
fn run(is_dry_run: Bool = false) -> List<Status> {
  var destination = Destination("out", is_dry_run)
  [destination.put("a.ies"), destination.put("b.ies")]
}

test "lamps are planned, written and then left alone" {
  expect run(is_dry_run: true) == [:planned, :planned] and not io.exists("out")
  expect run() == [:written, :written]
  expect io.read_text("out/hid/b.ies") == "lamp" and io.read_text("out/hid/mh.tlt") == "tilt"

  listing = io.list("out/hid")
  Fs.free_bytes = 0
  expect run(each(false, true)) == [:current, :current] and io.list("out/hid") == listing
}

test "a tilt file that differed counts for every lamp that shares it" {
  _ = run()
  io.save("out/hid/mh.tlt", each("TILT", "tilted", ""))
  expect run(is_dry_run: true) == [:planned, :planned]
  expect run() == [:written, :written] and io.read_text("out/hid/mh.tlt") == "tilt"
}

test "an older lamp is replaced, and its tilt file isn't" {
  _ = run()
  tilt = io.stat("out/hid/mh.tlt")
  io.save("out/hid/a.ies", each(tidy_lamp, ""))
  expect run() == [:written, :current] and io.read_text("out/hid/a.ies") == "lamp"
  expect io.stat("out/hid/mh.tlt") == tilt
}

test "any other file stops the lamp and its tilt file" {
  Fs.write_file("out/hid/a.ies", each("LAMP", "\n", tidy_lamp.trim_end()))
  expect run(each(false, true)) fails MayBeOriginal.untidy("out/hid/a.ies")
  expect Fs.changes_tried == 0
}

test "a lamp that can't be read stays, whatever it holds" {
  Fs.write_file("out/hid/a.ies", each(tidy_lamp, "lamp", ""))
  file_details.chmod("out/hid/a.ies", 0o200)

  changes = Fs.changes_tried
  expect run(each(false, true)) fails MayBeOriginal.unreadable(_)
  expect Fs.changes_tried == changes
}

test "a link in the way stops the lamp before anything is written" {
  io.make_folders("out/hid")
  link: Path = each("out/hid", "out/hid/a.ies", "out/hid/mh.tlt")
  io.remove(link)
  file_details.make_symlink(each("/here/lib/hid", "/here/lib/hid/a.ies", "/here/gone"), link)

  changes = Fs.changes_tried
  expect run(each(false, true)) fails io.Error { reason: :link, .. }
  expect Fs.changes_tried == changes
}

test "so does a file in place of a folder, or a folder in place of a file" {
  Fs.write_file(each("out", "out/hid", "out/hid/a.ies/x", "out/hid/mh.tlt/x"), "mine")
  expect run(each(false, true)) fails io.Error { reason: :not_folder | :is_folder, .. }
  expect Fs.changes_tried == 0
}

test "an older copy that's a hard link to the original is replaced, and not written through" {
  io.make_folders("out/hid")
  file_details.make_hard_link("lib/hid/a.ies", "out/hid/a.ies")
  expect run() == [:written, :written]
  expect io.read_text("lib/hid/a.ies") == tidy_lamp and io.read_text("out/hid/a.ies") == "lamp"
}

test "a folder of SOURCE's that turns up below DEST isn't written to" {
  var destination = Destination(".", is_dry_run: false)
  lamp = File { path: "lib/hid/a.ies", contents: [] }
  expect destination.update(Source.open("lib"), lamp, none) fails io.Error { reason: :denied, .. }
}
