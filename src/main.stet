// The command line, and the commands that work on single files.
import cli
import io
import ./destination { Destination }
import ./exit { Failure, complain }
import ./ies
import ./input { Input }
import ./library
import ./links
import ./originals { MayBeOriginal, has_room, spares_original, standard_output }
import ./report
import ./tidying { Settings, keeps_rules }

// Checks and shrinks type C IES photometric files. A FILE of - is standard input.
type Command =
  | check(files: Files)  // report each file's light and beam, or what's wrong
  | tidy(file: cli.FileOrDash, Tidy)  // write a smaller file, within a chosen error
  | library(source: cli.File, dest: cli.File, Library)  // tidy a whole folder, and report in CSV

data Tidy {
  out: cli.File?,  // where to write, in place of standard output
  settings: Settings,
}

data Library {
  settings: Settings,
  dry_run: Bool,  // report, but change nothing
}

type Files = List<cli.FileOrDash> where it.size > 0

Command is cli.Cli
Tidy is cli.Cli { out as "-o --out" }

// Only `tidy` and `library` change files, so their claims cover all that the program saves.
claim never uses files except [files.read, save, Destination.update]
claim never uses save except [tidy]
claim never uses Destination.update except [library.run]

fn main() -> u8 {
  command = cli.read<Command>("iesnorm") catch e { return cli.report(e) }
  carry_out(command) catch failure { complain(failure) }
}

// Returns the exit code.
fn carry_out(command: Command) -> u8 {
  match command {
    :check(files) => check_all(files)
    :tidy(file, options) => {
      tidy(file, options)
      exit.success
    }
    :library(source, dest, options) =>
      library.run(source.path(), dest.path(), options.settings, options.dry_run)
  }
}

// Carries on past a bad file, and returns the highest exit code.
fn check_all(files: [cli.FileOrDash]) -> u8 {
  claim never uses files except [files.read]

  var exit_code = exit.success
  for file in files {
    check(file) catch failure { exit_code = max(exit_code, complain(failure)) }
  }

  exit_code
}

fn check(file: cli.FileOrDash) {
  input = Input.read(file)
  Console.print("{input.name}\n{report.describe(input.parse())}")
}

fn tidy(file: cli.FileOrDash, options: Tidy) {
  // The rules hold between the bytes that were read and the bytes that are saved.
  claim before save(_, contents) {
    last Input.read returned source
      and ies.read(source.contents) returns given
      and ies.read(contents) returns saved
      and keeps_rules(given, saved, options.settings)
      and contents == tidying.rewrite(given, options.settings).contents
  }

  // Wherever it writes, it has just looked there, and found that the original won't be harmed.
  claim before save(destination, contents) {
    last Input.read returned source
      and spares_original(source, destination else standard_output, contents)
  }

  // Nor does it replace any other file that may be an original, wherever the input came from.
  claim before save(destination, _) {
    if destination is some(path) {
      has_room(path) or links.is_standard_stream(path) returned true
    }
  }

  claim if succeeds { save returned _ }
  claim never uses files except [files.read, save]

  input = Input.read(file)
  original = input.parse()
  tidied = tidying.rewrite(original, options.settings)

  out = options.out?.path()
  originals.protect(input, out, tidied.contents) catch e {
    fail match e {
      MayBeOriginal(doubt) => Failure {
        exit_code: exit.may_harm_original,
        message: doubt.explanation(),
      }
      io.Error(problem) => Failure { exit_code: exit.cannot_write, message: problem.unquoted() }
    }
  }

  save(out, tidied.contents)
  summary = report.compare(original, tidied.fixture, input.contents.size, tidied.contents.size)
  io.print_error("{input.name}\n{summary}")
}

fn save(out: Path?, contents: [u8]) {
  claim before io.save_or_print(destination, _) { destination == out }
  claim if succeeds { io.save_or_print returned _ }
  claim never uses files except [io.save_or_print]

  io.save_or_print(out, add => add(contents)) catch e {
    fail Failure { exit_code: exit.cannot_write, message: e.unquoted() }
  }
}
