// What `library` reports: a CSV row for each lamp, and the totals.
import system
import ./change { Change }
import ./exit
import ./ies { Fixture }
import ./light
import ./units { Degrees }
import ./widths { width_at_peak }

pub table Status | label: Str   | exit_code: u8 {
  written        | "written"    | exit.success
  planned        | "planned"    | exit.success
  current        | "current"    | exit.success
  invalid        | "invalid"    | exit.invalid_file
  no_tilt        | "no-tilt"    | exit.invalid_file
  unreadable     | "unreadable" | exit.cannot_read
  unwritable     | "unwritable" | exit.cannot_write
}

// Why a lamp failed.
pub data Refusal { status: Status, reason: Text }

pub data Measures { file_size: Size, lumens: F64, beam: Degrees? }
pub data Figures { original: Measures, tidied: Measures, worst_change: Change }

// A lamp that failed has no figures.
pub data Row { path: Text, status: Status, figures: Figures? }

pub const heading = "file,status,bytes before,bytes after,lumens before,lumens after,"
  + "beam before,beam after,worst change\n"

pub fn measure(fixture: Fixture, file_size: Size) -> Measures {
  Measures { file_size, lumens: light.lumens(fixture), beam: width_at_peak(fixture.grid, :beam) }
}

// It's bytes, since a file's name needn't be UTF-8.
pub fn Row.line(self) -> List<u8> {
  cells = if @figures is some(figures) { figures.cells() } else { ",,,,,," }
  concat([quoted(system.raw_name_bytes(@path)), ",{@status.label},{cells}\n"])
}

fn Figures.cells(self) -> Text {
  "{@original.file_size},{@tidied.file_size},"
    + "{@original.lumens.to_fixed(1)},{@tidied.lumens.to_fixed(1)},"
    + "{beam_cell(@original.beam)},{beam_cell(@tidied.beam)},{@worst_change}"
}

fn beam_cell(beam: Degrees?) -> Text {
  if beam is some(degrees) { F64(degrees).to_fixed(1) } else { "dark" }
}

fn quoted(name: [u8]) -> List<u8> {
  if not name.any(byte => byte is ',' | '"' | '\n' | '\r') { return name }
  concat([`"`, name.replace(`"`, `""`), `"`])
}

pub fn totals(rows: [Row]) -> Text {
  counts = Status.all.map(status => "{rows.count(row => row.status == status)} {status.label}")
  measured = rows.filter_map(row => row.figures)
  original = measured.sum(figures => figures.original.file_size)
  tidied = measured.sum(figures => figures.tidied.file_size)
  "{counts.join(", ")}; {original} bytes before, {tidied} after"
}

pub fn exit_code(rows: [Row]) -> u8 {
  rows.map(row => row.status.exit_code).max() else exit.success
}
