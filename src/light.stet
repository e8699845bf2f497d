// Estimates for people to read. Nothing that's written to a file depends on them.
import math { tau }
import ./axis { Blend }
import ./ies { Fixture }
import ./grid { Grid }
import ./units { Angle, Brightness, Degrees }

pub fn peak_candelas(fixture: Fixture) -> F64 {
  F64(fixture.grid.peak()) * F64(fixture.header.multiplier)
}

// Integrates the interpolated brightness over the sphere.
pub fn lumens(fixture: Fixture) -> F64 {
  grid = fixture.grid
  totals = grid.planes.map(plane => integrate_plane(grid.vertical, plane))

  // The rest of the circle mirrors the listed range, and so has the same mean.
  tau * mean(grid.horizontal, totals) * F64(fixture.header.multiplier)
}

// Integrates the brightness times the sine of its angle. The formula is exact for a straight line
// of any length, so removing an angle that lies on one doesn't change the estimate.
fn integrate_plane(angles: [Angle], plane: [Brightness]) -> F64 {
  var total = 0.0
  for at in 1..angles.size {
    half = F64(angles[at] - angles[at - 1]).to_radians() / 2.0
    middle = F64(angles[at - 1]).to_radians() + half
    (start, end) = (F64(plane[at - 1]), F64(plane[at]))
    total += (start + end) * middle.sin() * half.sin()
    total += (end - start) * middle.cos() * (half.sin() / half - half.cos())
  }

  total
}

fn mean(angles: [Angle], values: [F64]) -> F64 {
  if angles.size == 1 { return values[0] }

  var area = 0.0
  for at in 1..angles.size {
    area += F64(angles[at] - angles[at - 1]) * (values[at - 1] + values[at]) / 2.0
  }

  area / F64(angles[angles.size - 1] - angles[0])
}

// A vertical slice through the lamp, made of two opposite planes.
pub table Cut | front: Angle | back: Angle {
  along       | 0            | 180
  across      | 90           | 270
}

// A width is measured where the brightness falls below the cut's peak over this divisor.
pub table Edge | divisor: Int {
  beam         | 2
  field        | 10
}

// Returns the width of the cut's brightest lobe, or none if the cut is dark. A width can jump when
// a value passes the edge, so values are compared exactly, and not as floats.
pub fn width(grid: Grid, cut: Cut, edge: Edge) -> Degrees? {
  points = outline(grid, cut)
  peak_at = points.find_max_by(point => point.value) else panic("a cut has points")
  peak = points[peak_at].value
  if peak == 0 { return none }

  // Going once around from the peak, the lobe ends at the first dim point and resumes after the
  // last.
  lap = points[peak_at..]
    + points[..peak_at + 1].map(point => Point { ..point, angle: point.angle + 360 })
  first = lap.find_where(point => point.value * edge.divisor < peak) else return 360
  last = lap.find_last_where(point => point.value * edge.divisor < peak)
    else panic("there's a dim point")
  360 - (
    crossing(lap[last + 1], lap[last], peak, edge)
      - crossing(lap[first - 1], lap[first], peak, edge)
  )
}

// The values of one outline are in proportion to the brightness, with nothing rounded.
data Point { angle: Degrees, value: i128 }

// Goes up the front plane from 0 to 180 degrees, and down the back one from 180 to 360.
fn outline(grid: Grid, cut: Cut) -> List<Point> {
  (front, back) = (grid.locate_plane(cut.front), grid.locate_plane(cut.back))

  // Multiplying each side by the other's weight gives them a common denominator.
  up = side(grid, front, back.total_weight())
  down = side(grid, back, front.total_weight()).reversed()
  up + down.map(point => Point { ..point, angle: 360 - point.angle })
}

// Outside its vertical range, a lamp is dark.
fn side(grid: Grid, plane: Blend, factor: Int) -> List<Point> {
  (lowest, highest) = (grid.vertical[0], grid.vertical[grid.vertical.size - 1])
  var points = List<Point>()
  if lowest > 0 { points.push(Point { angle: lowest, value: 0 }) }
  for row, angle in grid.vertical {
    points.push(Point { angle, value: grid.mix(plane, Blend.exactly(row)).weighted * factor })
  }

  if highest < 180 { points.push(Point { angle: highest, value: 0 }) }
  points
}

// Returns where the line between two points meets the edge, to a millionth of a degree.
fn crossing(bright: Point, dim: Point, peak: i128, edge: Edge) -> Degrees {
  above_edge = bright.value * edge.divisor - peak
  fall = (bright.value - dim.value) * edge.divisor
  offset = i128((dim.angle - bright.angle).units).mul_div(above_edge, fall, :floor)
    else panic("the values differ")
  bright.angle + Degrees.units(Int(offset))
}
