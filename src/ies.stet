// Reads and writes whole IES LM-63 files.
import ./body
import ./grid { Grid }
import ./header { Header }
import ./mismatch
import ./units { plain }
import ./words { Invalid }

pub data Fixture { header: Header, grid: Grid }

// Every edition allows a line of numbers to be this long, and ends it with CR LF.
const line_width = 120
const newline = "\r\n"
const type_c = "1"

pub fn read(contents: [u8]) -> Fixture {
  claim succeeds
    == (header.read(contents) returns parts and body.is_valid(parts.counts, parts.body))
  claim if succeeds {
    header.read(contents) returns parts
      and result.header == parts.header
      and body.holds_words(result.grid, parts.counts, parts.body)
  }

  claim never panics

  sections = header.read(contents) catch e { fail with_tilt_clues(e, contents) }
  grid = body.read(sections.counts, sections.body) catch e {
    details = e.details + mismatch.explain(sections.counts, sections.body)
    fail with_tilt_clues(Invalid { ..e, details }, contents)
  }

  Fixture { header: sections.header, grid }
}

// A wrong count of tilt angles shifts every later number, and so can be behind any refusal.
fn with_tilt_clues(refusal: Invalid, contents: [u8]) -> Invalid {
  Invalid {
    ..refusal,
    details: mismatch.explain_tilt(header.tilt_words(contents)) + refusal.details,
  }
}

pub fn write(fixture: Fixture) -> List<u8> {
  Fixture { header, grid } = fixture
  var out = List<u8>()
  for line in header.keywords { add_line(edit out, line) }

  match header.tilt {
    :ignored => add_line(edit out, "TILT=NONE")
    :in_file(name) => add_line(edit out, concat(["TILT=", name]))
    :included(geometry, angles, factors) => {
      add_line(edit out, "TILT=INCLUDE")
      add_line(edit out, geometry)
      add_line(edit out, "{angles.size}")
      add_wrapped(edit out, angles)
      add_wrapped(edit out, factors)
    }
  }

  layout: List<Text> = ["{grid.vertical.size}", "{grid.horizontal.size}", type_c]
  add_wrapped(edit out, header.lamps + layout + header.dimensions)
  add_wrapped(edit out, header.power)
  add_wrapped(edit out, grid.vertical.map(angle => plain(angle)))
  add_wrapped(edit out, grid.horizontal.map(angle => plain(angle)))
  for plane in grid.planes { add_wrapped(edit out, plane.map(value => plain(value))) }

  out
}

// A file is in the tidy form if it's a valid lamp, and is just what `write` gives for that lamp.
pub fn is_tidy(contents: [u8]) -> Bool {
  (write(read(contents)) == contents) catch _ { false }
}

fn add_line(edit out: List<u8>, line: [u8]) {
  out.extend(line)
  out.extend(newline)
}

fn add_wrapped(edit out: List<u8>, numbers: [Text]) {
  var line = ""
  for number in numbers {
    if line.is_empty() {
      line.add(number)
    } else if line.size + 1 + number.size <= line_width {
      line.add(" {number}")
    } else {
      add_line(edit out, line)
      line = number
    }
  }

  add_line(edit out, line)
}
