// The command line, and the commands that work on single files.
import cli
import io
import ./destination { Destination }
import ./exit { Failure, complain }
import ./ies
import ./input { Input }
import ./library
import ./links
import ./originals { MayBeOriginal, is_replaceable }
import ./report
import ./tidying { Settings, keeps_rules }

// Checks and shrinks type C IES photometric files. A FILE of - is standard input.
type Command =
  | check(files: Files)  // report each file's light and beam, or what's wrong
  | tidy(file: cli.FileOrDash, Tidy)  // write a smaller file, within a chosen error
  | library(source: cli.File, dest: cli.File, Library)  // tidy a whole folder, and report in CSV

data Tidy {
  out: cli.File?,  // where to write, in place of standard output
  settings: Settings,
}

data Library {
  settings: Settings,
  dry_run: Bool,  // report, but change nothing
}

type Files = List<cli.FileOrDash> where it.size > 0

Command is cli.Cli
Tidy is cli.Cli { out as "-o --out" }

const standard_output: Path = "/dev/stdout"

// Only `tidy` and `library` change files, so their claims cover all that the program saves.
claim never uses files except [files.read, save, Destination.update]
claim never uses save except [tidy]
claim never uses Destination.update except [library.run]

fn main() -> u8 {
  command = cli.read<Command>("iesnorm") catch e { return cli.report(e) }
  carry_out(command) catch failure { complain(failure) }
}

// Returns the exit code.
fn carry_out(command: Command) -> u8 {
  match command {
    :check(files) => check_all(files)
    :tidy(file, options) => {
      tidy(file, options)
      exit.success
    }
    :library(source, dest, options) =>
      library.run(source.path(), dest.path(), options.settings, options.dry_run)
  }
}

// Carries on past a bad file, and returns the highest exit code.
fn check_all(files: [cli.FileOrDash]) -> u8 {
  claim never uses files except [files.read]

  var exit_code = exit.success
  for file in files {
    check(file) catch failure { exit_code = max(exit_code, complain(failure)) }
  }

  exit_code
}

fn check(file: cli.FileOrDash) {
  input = Input.read(file)
  Console.print("{input.name}\n{report.describe(input.parse())}")
}

spec fn spares_original(source: Input, destination: Path, written: [u8]) -> Bool {
  last io.stat(asked) returned found
    and asked == destination
    and if found is some(existing) and existing.kind is :file {
      spares_copy = written == source.contents
        or existing.size != source.contents.size
        or (last io.read(path, _) returned held and path == destination and held != source.contents)
      if source.stat is some(identity) and identity.kind is :file {
        not existing.is_same_file(identity) and (spares_copy or not source.is_stream)
      } else {
        spares_copy
      }
    }
}

// If an ordinary file was found at this path, it was read, and a lamp may take its place.
spec fn has_room(out: Path) -> Bool {
  any io.stat(asked) returned found {
    asked == out
      and if found is some(existing) and existing.kind is :file {
        any io.read(path, _) returned held { path == out and is_replaceable(held) }
      }
  }
}

fn tidy(file: cli.FileOrDash, options: Tidy) {
  // The rules hold between the bytes that were read and the bytes that are saved.
  claim before save(_, contents) {
    last Input.read returned source
      and ies.read(source.contents) returns given
      and ies.read(contents) returns saved
      and keeps_rules(given, saved, options.settings)
      and contents == tidying.rewrite(given, options.settings).contents
  }

  // Wherever it writes, it has just looked there, and found that the original won't be harmed.
  claim before save(destination, contents) {
    last Input.read returned source
      and spares_original(source, destination else standard_output, contents)
  }

  // Nor does it replace any other file that may be an original, wherever the input came from.
  claim before save(destination, _) {
    if destination is some(path) {
      has_room(path) or links.is_standard_stream(path) returned true
    }
  }

  claim if succeeds { save returned _ }
  claim never uses files except [files.read, save]

  input = Input.read(file)
  original = input.parse()
  tidied = tidying.rewrite(original, options.settings)

  out = options.out?.path()
  refuse_overwrite(input, out, tidied.contents)
  save(out, tidied.contents)
  summary = report.compare(original, tidied.fixture, input.contents.size, tidied.contents.size)
  io.print_error("{input.name}\n{summary}")
}

fn save(out: Path?, contents: [u8]) {
  claim before io.save_or_print(destination, _) { destination == out }
  claim if succeeds { io.save_or_print returned _ }
  claim never uses files except [io.save_or_print]

  io.save_or_print(out, add => add(contents)) catch e {
    fail Failure { exit_code: exit.cannot_write, message: e.unquoted() }
  }
}

// Trimming loses measurements, and a second run in place would add to the first one's error.
fn refuse_overwrite(input: Input, out: Path?, written: [u8]) {
  replaced: List<u8> = if out is some(path) { read_replaced(path) } else { [] }
  is_harmful = would_overwrite(input, out else standard_output, written) catch e {
    fail Failure { exit_code: exit.cannot_write, message: e.unquoted() }
  }

  if is_harmful {
    name = if out is none { "standard output" } else { "--out" }
    fail Failure {
      exit_code: exit.may_harm_original,
      message: "{name} would overwrite the original",
    }
  }

  // This comes last, so that nobody is told to remove their input.
  if out is some(path) and not is_replaceable(replaced) { fail refusal(:untidy(path.display())) }
}

// Returns what a save at this path would replace, which is nothing for a stream or a device.
fn read_replaced(out: Path) -> List<u8> {
  is_ordinary = (io.stat(out)?.kind == :file and not links.is_standard_stream(out)) catch e {
    fail Failure { exit_code: exit.cannot_write, message: e.unquoted() }
  }

  if not is_ordinary { return [] }
  io.read(out) catch e { fail refusal(:unreadable(e)) }
}

fn refusal(doubt: MayBeOriginal) -> Failure {
  Failure { exit_code: exit.may_harm_original, message: doubt.explanation() }
}

fn would_overwrite(input: Input, destination: Path, written: [u8]) -> Bool {
  existing = io.stat(destination) else return false
  if existing.kind is not :file { return false }
  if input.stat is some(original) and original.kind is :file {
    if existing.is_same_file(original) { return true }
    if not input.is_stream { return false }
  }

  // A pipe doesn't say where its bytes came from, so any file that holds them may be the original.
  // If tidying changed nothing, that file may as well be the last run's output.
  written != input.contents
    and existing.size == input.contents.size
    and io.read(destination) == input.contents
}
