// Turns a lamp into the bytes of its tidy file.
import cli
import ./change
import ./conserve { keeps_light, reduce_keeping_light }
import ./ies { Fixture }
import ./reduce { reduce }
import ./rules
import ./tolerance { Percent, Tolerance }

// The options that `tidy` and `library` share. The comments beside them are their help.
pub data Settings {
  error: Percent = 1,  // how far each value may move, as a percentage of itself
  floor: Percent = 0,  // also allow any change up to this percentage of the peak
  unfold: Bool,        // write the full circle, and claim no symmetry
  keep_light: Bool,    // scale the values, to keep the total light within 0.1%
}

pub Settings is cli.Cli { error as "-e --error PERCENT", floor as "--floor PERCENT" }

pub data Tidied { fixture: Fixture, contents: List<u8> }

pub spec fn keeps_rules(original: Fixture, written: Fixture, settings: Settings) -> Bool {
  chosen = Tolerance { error: settings.error, floor: settings.floor, peak: original.grid.peak() }
  written.header == original.header
    and written.header.multiplier <= 1_000_000
    and written.grid.vertical.first() == original.grid.vertical.first()
    and written.grid.vertical.last() == original.grid.vertical.last()
    and (not settings.unfold or written.grid.symmetry is :asymmetric)
    and rules.keeps_error(original.grid, written.grid, chosen)
    and rules.has_symmetry(original.grid, written.grid.symmetry, chosen)
    and (settings.floor > 0 or rules.keeps_dark(original.grid, written.grid))
    and (not settings.keep_light or keeps_light(original, written))
}

pub fn rewrite(original: Fixture, settings: Settings) -> Tidied {
  claim ies.read(result.contents) returns saved
    and saved == result.fixture
    and keeps_rules(original, saved, settings)
  claim ies.is_tidy(result.contents)  // So a later run may replace it.
  claim change.are_comparable(original.grid, result.fixture.grid)

  // Nothing is scaled unless that was asked for, and the light would otherwise be off.
  spec chosen = Tolerance {
    error: settings.error,
    floor: settings.floor,
    peak: original.grid.peak(),
  }

  spec trimmed = reduce(original.grid, chosen, settings.unfold)
  spec usual = Fixture { ..original, grid: trimmed }
  claim if not settings.keep_light or keeps_light(original, usual) { result.fixture == usual }

  tolerance = Tolerance { error: settings.error, floor: settings.floor, peak: original.grid.peak() }
  grid = if settings.keep_light {
    reduce_keeping_light(original, tolerance, settings.unfold)
  } else {
    reduce(original.grid, tolerance, settings.unfold)
  }

  fixture = Fixture { header: original.header, grid }

  // Reading the bytes back makes the checks on the grid hold for the file itself.
  contents = ies.write(fixture)
  is_faithful = (ies.read(contents) == fixture) catch _ { false }
  if not is_faithful { panic("the written file doesn't read back the same") }

  Tidied { fixture, contents }
}
