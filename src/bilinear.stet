// What a renderer sees between the listed angles. This is a definition for claims to use, and is
// written without the blends that the code uses, so that one slip can't change both.
import ./axis { Blend, Span, covers, is_rising, locate }
import ./grid { Grid, Sample }
import ./units { Angle }

part proofs/bilinear

// A brightness, in the units of a Brightness.
pub spec data Fraction { top: Int, bottom: Int }

pub spec fn Fraction.equals(self, sample: Sample) -> Bool {
  @bottom > 0 and @top * sample.weight == sample.weighted * @bottom
}

// The sample interpolates the four listed values around a direction in the grid's listed range.
// On an edge between cells, they all have to agree.
pub spec fn is_seen(grid: Grid, around: Angle, up: Angle, sample: Sample) -> Bool {
  every sector: Span {
    every band: Span {
      if sector.brackets(grid.horizontal, around) and band.brackets(grid.vertical, up) {
        brightness(grid, sector, band, around, up).equals(sample)
      }
    }
  }
}

// Follows a straight line along each of the sector's two planes, and then one between those.
pub spec fn brightness(grid: Grid, sector: Span, band: Span, around: Angle, up: Angle) -> Fraction {
  require sector.holds(grid.horizontal, around) and band.holds(grid.vertical, up)
  claim result.bottom > 0

  (near, far) = (grid.planes[sector.low], grid.planes[sector.high])
  start = line(grid.vertical, band, up, near[band.low].units, near[band.high].units)
  end = line(grid.vertical, band, up, far[band.low].units, far[band.high].units)
  Fraction {
    top: line(grid.horizontal, sector, around, start, end),
    bottom: length(grid.horizontal, sector) * length(grid.vertical, band),
  }
}

// The height at an angle of the line from `start` to `end`, times the span's length.
spec fn line(angles: [Angle], span: Span, angle: Angle, start: Int, end: Int) -> Int {
  require span.holds(angles, angle)

  start * length(angles, span) + (end - start) * (angle.units - angles[span.low].units)
}

// A span of one angle counts as 1 long, so that its line is just `start`.
spec fn length(angles: [Angle], span: Span) -> Int {
  require span.low <= span.high < angles.size

  max(angles[span.high].units - angles[span.low].units, 1)
}
