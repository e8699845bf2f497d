// Which files a lamp may be written to. Trimming loses measurements, and a second run in place
// would add to the first one's error, so any file that may be an original has to stay.
import io
import printf
import ./ies
import ./input { Input }
import ./links

pub const standard_output: Path = "/dev/stdout"

// Why a file has to stay. If several reasons apply, the first is given. The input comes before an
// untidy file, since the user is told to remove one of those.
pub type MayBeOriginal = unreadable(io.Error) | same_as_input(output: Text) | untidy(path: Text)

pub fn MayBeOriginal.explanation(self) -> Text {
  advice = "so it may be an original. You must remove it to have it replaced."
  match self {
    :unreadable(e) => "can't read {e.unquoted()}, {advice}"
    :same_as_input(output) => "{output} would overwrite the original"
    :untidy(path) => "{printf.replace_control_chars(path)} isn't in the tidy form, {advice}"
  }
}

// The program can't always know an original, so any file that it couldn't have written itself
// counts as one.
pub fn is_replaceable(contents: [u8]) -> Bool { contents.is_empty() or ies.is_tidy(contents) }

// Fails if `tidy` could harm an original by writing these bytes to `out`, or else standard output.
pub fn protect(input: Input, out: Path?, written: [u8]) {
  path = out else standard_output
  existing = io.stat(path) else return
  if existing.kind is not :file { return }  // A pipe or a device has nothing to lose.

  is_input = came_from(input, existing)
  may_be_copy = may_have_fed_pipe(input, existing, written)

  // The file behind a standard stream isn't replaced, so it may hold anything but the input.
  if out is none or links.is_standard_stream(path) {
    if is_input or (may_be_copy and io.read(path) == input.contents) {
      fail MayBeOriginal.same_as_input(if out is none { "standard output" } else { "--out" })
    }

    return
  }

  held = io.read(path) catch e { fail MayBeOriginal.unreadable(e) }
  if is_input or (may_be_copy and held == input.contents) {
    fail MayBeOriginal.same_as_input("--out")
  }

  if not is_replaceable(held) { fail MayBeOriginal.untidy(path.display()) }
}

fn came_from(input: Input, existing: io.Stat) -> Bool {
  input.stat is some(original) and original.kind is :file and existing.is_same_file(original)
}

// A pipe doesn't say where its bytes came from, so any file that holds them may be the original.
// If tidying changed nothing, that file may as well be the last run's output.
fn may_have_fed_pipe(input: Input, existing: io.Stat, written: [u8]) -> Bool {
  (input.is_stream or input.stat?.kind != :file)
    and existing.size == input.contents.size
    and written != input.contents
}

// The latest look at the destination found neither the input's own file, nor a copy of piped input.
pub spec fn spares_original(source: Input, destination: Path, written: [u8]) -> Bool {
  last io.stat(asked) returned found
    and asked == destination
    and if found is some(existing) and existing.kind is :file {
      spares_copy = written == source.contents
        or existing.size != source.contents.size
        or (last io.read(path, _) returned held and path == destination and held != source.contents)
      if source.stat is some(identity) and identity.kind is :file {
        not existing.is_same_file(identity) and (spares_copy or not source.is_stream)
      } else {
        spares_copy
      }
    }
}

// If an ordinary file was found at this path, it was read, and a lamp may take its place.
pub spec fn has_room(out: Path) -> Bool {
  any io.stat(asked) returned found {
    asked == out
      and if found is some(existing) and existing.kind is :file {
        any io.read(path, _) returned held { path == out and is_replaceable(held) }
      }
  }
}
