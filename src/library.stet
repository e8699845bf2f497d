// The `library` command, which tidies every lamp in one folder into another.
import io
import printf
import ./change
import ./destination { Destination }
import ./exit { Failure }
import ./ies
import ./ledger { Figures, Refusal, Row }
import ./originals { MayBeOriginal }
import ./overlap { overlaps }
import ./source { Entry, File, Source }
import ./tidying { Settings }

// Returns the exit code. It fails if the whole run has to stop, but a lamp that fails only gets a
// row.
pub fn run(from: Path, to: Path, settings: Settings, is_dry_run: Bool) -> u8 {
  claim before print(_) { overlaps(_, from, to) returned false }
  claim before tidy_lamp(_, _, chosen, place) {
    overlaps(_, from, to) returned false
      and chosen == settings
      and place.path == to
      and place.is_dry_run == is_dry_run
  }

  claim never uses Destination.update except [tidy_lamp]

  source = Source.open(from) catch e {
    fail Failure { exit_code: exit.cannot_read, message: e.unquoted() }
  }

  refuse_overlap(source, from, to)

  var destination = Destination(to, is_dry_run), rows = List<Row>()
  print(ledger.heading)
  for entry in source.entries {
    row = tidy_lamp(source, entry, settings, edit destination) catch refusal {
      io.print_error("iesnorm: {printf.replace_control_chars(entry.path)}: {refusal.reason}")
      Row { path: entry.path, status: refusal.status, figures: none }
    }

    print(row.line())
    rows.push(row)
  }

  io.print_error(ledger.totals(rows))
  ledger.exit_code(rows)
}

fn refuse_overlap(source: Source, from: Path, to: Path) {
  is_overlapping = overlaps(source, from, to) catch e {
    fail Failure {
      exit_code: exit.may_harm_original,
      message: "can't tell whether SOURCE and DEST overlap: {e}",
    }
  }

  if is_overlapping {
    fail Failure {
      exit_code: exit.may_harm_original,
      message: "SOURCE and DEST overlap: they're the same folder, or one is inside the other",
    }
  }
}

fn tidy_lamp(
  source: Source,
  entry: Entry,
  settings: Settings,
  edit destination: Destination,
) -> Row {
  // `tidy` has the same claim about its bytes.
  claim before Destination.update(_, _, saved, tilt) {
    last Source.read(_, entry) returned given
      and saved.path == entry.path
      and saved.contents == tidying.rewrite(given.fixture, settings).contents
      and tilt == given.tilt
  }

  // The row's worst change is true of the bytes that were handed on.
  claim if succeeds {
    last Source.read(_, entry) returned given
      and last Destination.update(_, _, saved, _) returned status
      and ies.read(saved.contents) returns written
      and result.path == saved.path
      and result.status == status
      and result.figures is some(shown)
      and change.is_worst(shown.worst_change, given.fixture.grid, written.grid)
  }

  lamp = source.read(entry)
  tidied = tidying.rewrite(lamp.fixture, settings)
  figures = Figures {
    original: ledger.measure(lamp.fixture, lamp.file_size),
    tidied: ledger.measure(tidied.fixture, tidied.contents.size),
    worst_change: change.worst(lamp.fixture.grid, tidied.fixture.grid),
  }

  file = File { path: entry.path, contents: tidied.contents }
  status = destination.update(source, file, lamp.tilt) catch e {
    reason: Text = match e {
      MayBeOriginal(doubt) => doubt.explanation()
      io.Error(problem) => "can't write {problem}"
    }

    fail Refusal { status: :unwritable, reason }
  }

  Row { path: entry.path, status, figures }
}

fn print(line: [u8]) {
  io.write_stdout(line) catch e {
    fail Failure {
      exit_code: exit.cannot_write,
      message: "stopped, since the report can't be printed: {e.unquoted()}",
    }
  }
}
