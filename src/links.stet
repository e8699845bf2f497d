// Follows symbolic links one at a time, to learn what can't be told from the file at their end.
// `file_details.resolve_link` won't do, as it's denied for a link that the program may only read.
import file_details
import io
import system

// Linux follows no more than this many in one path.
pub const max_links = 40

// Returns the path that a link holds, or none if the last name in this path isn't a link.
pub fn follow(path: Path) -> Path? {
  // This drops a final slash, which would follow the link.
  link = resolve_from(path, (try path.name()).bytes)
  if file_details.metadata(link, follow: false)?.kind != :link { return none }
  resolve_from(link, file_details.link_target(link))
}

// Returns what the text means in the folder that holds this path.
fn resolve_from(path: Path, text: [u8]) -> Path {
  name = system.decode_file_name(text)
  system.any_path(
    if name.starts_with("/") { name } else { "{parent_or_dot(path).display()}/{name}" }
  )
}

pub fn parent_or_dot(path: Path) -> Path { path.parent() else "." }

// Says whether the path is a link that leads nowhere, or is below one.
pub fn dangles(path: Path) -> Bool {
  var place = path
  while io.stat(place) is none {
    if follow(place) is not none { return true }
    place = place.parent() else return false
  }

  false
}

// Says whether the path is a name for standard output or error, as /dev/stdout is. If one of those
// is redirected to a file, that file's own name doesn't count.
pub fn is_standard_stream(path: Path) -> Bool {
  var place = path
  for _ in 0..=max_links {
    if place.name() is some(name)
        and "{name}" is "1" | "2"
        and is_descriptor_folder(parent_or_dot(place)) {
      return true
    }

    place = follow(place) else return false
  }

  fail io.error(path, :invalid)
}

// `io.is_same_file` calls `io.stat`, and `tidy` claims that its last such call is about its output.
fn is_descriptor_folder(path: Path) -> Bool {
  file_details.metadata(path, follow: true) is some(folder)
    and file_details.metadata("/dev/fd", follow: true) is some(descriptors)
    and folder.is_same_file(descriptors)
}
