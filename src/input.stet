// Reads the file that `check` or `tidy` was given, and remembers where its bytes came from.
import cli
import io
import printf
import ./exit { Failure }
import ./ies { Fixture }

const standard_input: Path = "/dev/stdin"

// `is_stream` says that standard input was read like a pipe. That may still be a file, such as one
// that has been partly read already.
pub data Input { name: Text, contents: List<u8>, stat: io.Stat?, is_stream: Bool = false }

pub fn Input.read(file: cli.FileOrDash) -> Input {
  // No input's identity is left out, since that would let `tidy` treat a file as a pipe.
  claim if succeeds {
    (last io.stat(asked) returned found
        and asked == (file.path() else standard_input)
        and result.stat == found)
      or (file.path() is none and last io.File.stat returned opened and result.stat == opened)
  }

  read_file_or_stdin(file) catch e {
    fail Failure { exit_code: exit.cannot_read, message: e.unquoted() }
  }
}

fn read_file_or_stdin(file: cli.FileOrDash) -> Input {
  path = file.path() else return read_stdin()
  name = printf.replace_control_chars(file.text())
  Input { name, contents: io.reader(path).read_all(), stat: io.stat(path) }
}

fn read_stdin() -> Input {
  name = "standard input"
  if io.open_stdin() is some(redirected) {
    Input { name, contents: redirected.read_all(), stat: redirected.stat() }
  } else {
    Input { name, contents: io.read_stdin(), stat: io.stat(standard_input), is_stream: true }
  }
}

pub fn Input.parse(self) -> Fixture {
  ies.read(@contents) catch e {
    fail Failure { exit_code: exit.invalid_file, message: "{@name}: {e.explanation()}" }
  }
}
