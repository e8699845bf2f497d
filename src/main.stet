// The command line, and all reading and writing of files.
import cli
import io
import printf
import ./ies
import ./report
import ./words { Invalid }

// Checks and shrinks type C IES photometric files. A FILE of - is standard input.
type Command =
  | check(files: Files)  // report each file's light and beam, or explain what's wrong with it

type Files = List<cli.FileOrDash> where it.size > 0

Command is cli.Cli

const invalid_file: u8 = 1
const cannot_start: u8 = 2

data Failure { exit_code: u8, message: Text }

fn main() -> u8 {
  command = cli.read<Command>("iesnorm") catch e { return cli.report(e) }
  match command {
    :check(files) => check_all(files)
  }
}

// Carries on past a bad file, and returns the highest exit code.
fn check_all(files: [cli.FileOrDash]) -> u8 {
  var exit_code: u8 = 0
  for file in files {
    check(file) catch failure { exit_code = max(exit_code, complain(failure)) }
  }

  exit_code
}

fn check(file: cli.FileOrDash) {
  fixture = parse(file, read(file))
  Console.print("{name_of(file)}\n{report.describe(fixture)}")
}

fn read(file: cli.FileOrDash) -> List<u8> {
  io.reader_or_stdin(file.path()).read_all() catch e {
    fail Failure { exit_code: cannot_start, message: e.unquoted() }
  }
}

fn parse(file: cli.FileOrDash, contents: [u8]) -> ies.Fixture {
  ies.read(contents) catch Invalid(e) {
    lines: List<Text> = ["{name_of(file)}: {e.message}"] + e.details
    fail Failure { exit_code: invalid_file, message: lines.join("\n  ") }
  }
}

fn name_of(file: cli.FileOrDash) -> Text {
  if file.file() is none { "standard input" } else { printf.replace_control_chars(file.text()) }
}

fn complain(failure: Failure) -> u8 {
  io.print_error("iesnorm: {failure.message}")
  failure.exit_code
}
