// Tells whether SOURCE and DEST overlap. It compares the folders themselves and not their paths,
// since a link, a mount or another letter case can give one folder several names.
import io
import system
import ./links
import ./source { Source }

// DEST needn't exist yet. This fails if it can't tell.
pub fn overlaps(source: Source, source_path: Path, destination: Path) -> Bool {
  if folders_from(nearest_existing(destination)).any(stat => source.has_folder(stat)) {
    return true
  }

  top = stat_if_reachable(destination) else return false
  folders_from(source_path).any(stat => stat.is_same_file(top))
}

// Returns the path itself, or else the place below which it would be made.
fn nearest_existing(path: Path) -> Path {
  var place = path, followed = 0
  while stat_if_reachable(place) is none {
    if place.name() is none { fail io.error(place, :missing) }  // It ends in . or ..
    target = links.follow(place) catch io.Error { reason: :denied, .. } { none }
    if target is not none { followed += 1 }
    if followed > links.max_links { fail io.error(path, :invalid) }
    place = target else links.parent_or_dot(place)
  }

  place
}

// Nothing can be written at a path that's out of reach, so it counts as missing.
fn stat_if_reachable(path: Path) -> io.Stat? {
  io.stat(path) catch io.Error { reason: :denied | :not_folder, .. } { none }
}

// Returns what's at the path, and every folder above it.
fn folders_from(path: Path) -> List<io.Stat> {
  var stats = List<io.Stat>(), place = system.any_path(io.real_path(path))
  loop {
    stats.push(io.stat(place) else fail io.error(place, :missing))
    place = place.parent() else return stats
  }
}
