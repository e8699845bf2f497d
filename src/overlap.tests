import file_details
import system { FakeDisk }

with Fs, Disk, FileInfo, FileControl = FakeDisk.new()

fn overlaps_library(destination: Str) -> Bool {
  for path in ["all/lib/sub/a.ies", "out/keep", "locked/keep"] { Fs.write_file(path, "") }
  file_details.chmod("locked", 0)
  file_details.make_symlink("/here/all", "above")
  file_details.make_symlink("/here/all/lib", "alias")
  file_details.make_symlink("/here/all/lib/sub", "below")
  file_details.make_symlink("/here/all/lib/new", "dangling")
  path: Path = each("all/lib", "alias/", "below/..")
  overlaps(Source.open(path), path, system.any_path(destination))
}

test "the same folder overlaps, under any name" {
  expect overlaps_library(each("all/lib", "all/lib/", "./all/../all/lib", "alias", "below/.."))
}

test "a DEST inside SOURCE overlaps, whether or not it exists" {
  expect overlaps_library(
    each(
      "below",
      "alias/new/deep",
      "below/../new/",
      "all/lib/sub/a.ies/x",
      "dangling",
      "dangling/x",
    )
  )
}

test "a DEST above SOURCE overlaps" {
  expect overlaps_library(each("all", "above", ".", "..", "/"))
}

test "another letter case overlaps, on a disk that ignores it" {
  Fs.ignores_case = true
  expect overlaps_library(each("ALL", "all/LIB", "all/Lib/new"))
}

test "other places don't overlap, even if they can't be written" {
  expect not overlaps_library(
    each("out", "new/deep", "all/lib2", "all/li", "alias/../new", "out/keep/x", "locked/x/y")
  )
}

test "a path that climbs out of a missing folder can't be judged" {
  expect overlaps_library(each("new/../all/lib", "all/lib/new/../small")) fails io.Error { .. }
}
