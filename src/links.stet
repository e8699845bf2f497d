// Follows symbolic links one at a time, to learn what can't be told from the file at their end.
import file_details
import io
import system

// Linux follows no more than this many in one path.
const max_links = 40

// Says whether the path is a name for standard output or error, as /dev/stdout is. The own name of
// a file that one of those is redirected to doesn't count.
pub fn is_standard_stream(path: Path) -> Bool {
  var place = path
  for _ in 0..=max_links {
    if place.name() is some(name)
        and "{name}" is "1" | "2"
        and io.is_same_file(folder_of(place), "/dev/fd") {
      return true
    }

    place = follow(place) else return false
  }

  fail io.error(path, :invalid)
}

// Returns the path that a link holds, or none if this isn't a link.
fn follow(link: Path) -> Path? {
  if file_details.metadata(link, follow: false)?.kind != :link { return none }

  target = system.decode_file_name(file_details.link_target(link))
  if target.starts_with("/") { return system.any_path(target) }
  system.any_path("{folder_of(link).display()}/{target}")
}

fn folder_of(path: Path) -> Path { path.parent() else "." }
