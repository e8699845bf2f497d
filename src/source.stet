// Finds and reads the lamps in a library. Other people fill it, so nothing is read through a link.
import file_trees
import io
import system
import ./ies { Fixture }
import ./ledger { Refusal }

// Each path here is within the library, such as acme/wall.ies.
pub data File { path: Text, contents: List<u8> }
pub data Lamp { fixture: Fixture, file_size: Size, tilt: File? }

// A lamp, or else a folder that couldn't be entered because of `problem`.
pub data Entry { path: Text, problem: io.Error? = none }

pub type Source {
  folder: io.Folder,
  pub readonly entries: List<Entry>,  // sorted by the bytes of their paths
  identities: Set<(Int, Int)>,        // the device and inode of each folder that was seen
}

pub fn Source.open(path: Path) -> Source {
  folder = io.Folder.open_to_read(path)
  top = folder.stat() else fail io.error(path, :missing)
  var entries = List<Entry>(), identities = Set.of([(top.device, top.inode)])
  listing = folder.walk(
    enter: below => not is_hidden(below),
    on_failure: (below, e) => entries.push(Entry { path: below, problem: e }),
  )

  for found in listing {
    kind = found.stat.kind
    if kind is :folder { identities.add((found.stat.device, found.stat.inode)) }
    if kind is :folder or is_hidden(found.name) { continue }

    if is_lamp_name(found.name) {
      entries.push(Entry { path: found.name })
    } else if kind is :link and may_lead_to_folder(path, found.name) {
      entries.push(Entry { path: found.name, problem: folder.error(found.name, :link) })
    }
  }

  entries.sort_by(entry => system.raw_name_bytes(entry.path))
  Source { folder, entries, identities }
}

fn is_hidden(path: Str) -> Bool { (path.cut_last('/').1 else path).starts_with(".") }

fn is_lamp_name(name: [u8]) -> Bool { name.last_items(4).equals_no_case_ascii(".ies") }

// A linked folder gets a row, and a link to a catalog doesn't. So this asks what kind of thing is
// at the other end, without opening it.
fn may_lead_to_folder(library: Path, link: Str) -> Bool {
  // `Path.any_links` won't do, since it leaves out names that have .. beside a backslash.
  path = system.any_path("{library.display()}/{link}")
  (io.stat(path)?.kind == :folder) catch e { e.reason is not :invalid | :not_folder }
}

// Says whether this is one of the library's folders, whatever name it was reached by.
pub fn Source.has_folder(self, stat: io.Stat) -> Bool { @identities.has((stat.device, stat.inode)) }

pub fn Source.read(self, entry: Entry) -> Lamp {
  claim if succeeds {
    any io.Folder.read(_, path) returned held {
      path == entry.path and ies.read(held) returns given and given == result.fixture
    }
  }

  claim if succeeds and result.fixture.header.tilt is not :in_file(_) { result.tilt is none }
  claim if succeeds and result.fixture.header.tilt is :in_file(name) {
    result.tilt is some(file)
      and file.path == tilt_path(entry.path, name)
      and any io.Folder.read(_, path) returned held { path == file.path and held == file.contents }
  }

  if entry.problem is some(e) {
    fail Refusal { status: :unreadable, reason: "can't read {e}" }
  }

  contents = @folder.read(entry.path) catch e {
    fail Refusal { status: :unreadable, reason: "can't read {e}" }
  }

  fixture = ies.read(contents) catch e {
    fail Refusal { status: :invalid, reason: e.explanation() }
  }

  tilt = if fixture.header.tilt is :in_file(name) { @read_tilt(entry.path, name) } else { none }
  Lamp { fixture, file_size: contents.size, tilt }
}

fn Source.read_tilt(self, lamp: Str, name: [u8]) -> File {
  if name.has('/') or name.has('\\') or is_lamp_name(name) {
    fail Refusal {
      status: :no_tilt,
      reason: `its tilt file's name can't hold / or \, or end in .ies`,
    }
  }

  // A later save would take its copy for a leftover, and remove it.
  if file_trees.is_unfinished(name) {
    fail Refusal { status: :no_tilt, reason: "its tilt file is named like an unfinished save" }
  }

  path = tilt_path(lamp, name)
  contents = @folder.read(path) catch e {
    fail Refusal { status: :no_tilt, reason: "can't read its tilt file {e}" }
  }

  File { path, contents }
}

// Returns the path of the file with this name in the lamp's folder.
fn tilt_path(lamp: Str, name: [u8]) -> Text {
  (folder, file) = (folder_in_library(lamp), system.decode_file_name(name))
  if folder.is_empty() { file } else { "{folder}/{file}" }
}

// Returns the folder that holds this path, which is "" at the library's top.
pub fn folder_in_library(path: Str) -> Str { path[..path.find_last('/') else 0] }
