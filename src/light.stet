// Estimates for people to read. Nothing that's written to a file depends on these floats.
import math { tau }
import ./ies { Fixture }
import ./grid { Grid }
import ./units { Angle, Brightness }

pub fn peak_candelas(fixture: Fixture) -> F64 {
  F64(fixture.grid.peak()) * F64(fixture.header.multiplier)
}

// Integrates the interpolated brightness over the sphere.
pub fn lumens(fixture: Fixture) -> F64 {
  grid = fixture.grid
  totals = grid.planes.map(plane => integrate_plane(grid.vertical, plane))

  // The rest of the circle mirrors the listed range, and so has the same mean.
  tau * mean(grid.horizontal, totals) * F64(fixture.header.multiplier)
}

// Integrates the brightness times the sine of its angle. The formula is exact for a straight line
// of any length, so removing an angle that lies on one doesn't change the estimate.
fn integrate_plane(angles: [Angle], plane: [Brightness]) -> F64 {
  var total = 0.0
  for at in 1..angles.size {
    half = F64(angles[at] - angles[at - 1]).to_radians() / 2.0
    middle = F64(angles[at - 1]).to_radians() + half
    (start, end) = (F64(plane[at - 1]), F64(plane[at]))
    total += (start + end) * middle.sin() * half.sin()
    total += (end - start) * middle.cos() * (half.sin() / half - half.cos())
  }

  total
}

fn mean(angles: [Angle], values: [F64]) -> F64 {
  if angles.size == 1 { return values[0] }

  var area = 0.0
  for at in 1..angles.size {
    area += F64(angles[at] - angles[at - 1]) * (values[at - 1] + values[at]) / 2.0
  }

  area / F64(angles[angles.size - 1] - angles[0])
}

// A vertical slice through the lamp, made of two opposite planes.
pub table Cut | front: Angle | back: Angle {
  along       | 0            | 180
  across      | 90           | 270
}

// Where a width is measured, as a share of the cut's peak.
pub table Edge | share: F64 {
  beam         | 0.5
  field        | 0.1
}

// Returns the width in degrees of the cut's brightest lobe, or none if the cut is dark.
pub fn width(grid: Grid, cut: Cut, edge: Edge) -> F64? {
  points = outline(grid, cut)
  peak_at = points.find_max_by(point => point.value) else panic("a cut has points")
  threshold = points[peak_at].value * edge.share
  if threshold == 0.0 { return none }

  // Going once around from the peak, the lobe ends at the first dim point and resumes after the
  // last.
  lap = points[peak_at..]
    + points[..peak_at + 1].map(point => Point { ..point, angle: point.angle + 360.0 })
  first = lap.find_where(point => point.value < threshold) else return 360.0
  last = lap.find_last_where(point => point.value < threshold) else panic("there's a dim point")
  360.0 - (
    crossing(lap[last], lap[last + 1], threshold) - crossing(lap[first - 1], lap[first], threshold)
  )
}

data Point { angle: F64, value: F64 }

// Goes up the front plane from 0 to 180 degrees, and down the back one from 180 to 360.
fn outline(grid: Grid, cut: Cut) -> List<Point> {
  back = side(grid, cut.back).reversed()
  side(grid, cut.front) + back.map(point => Point { ..point, angle: 360.0 - point.angle })
}

// Outside its vertical range, a lamp is dark.
fn side(grid: Grid, horizontal: Angle) -> List<Point> {
  (lowest, highest) = (grid.vertical[0], grid.vertical[grid.vertical.size - 1])
  var points = List<Point>()
  if lowest > 0 { points.push(Point { angle: F64(lowest), value: 0.0 }) }
  for at, value in grid.plane_at(horizontal) {
    points.push(Point { angle: F64(grid.vertical[at]), value: F64(value) })
  }

  if highest < 180 { points.push(Point { angle: F64(highest), value: 0.0 }) }
  points
}

fn crossing(start: Point, end: Point, value: F64) -> F64 {
  start.angle + (end.angle - start.angle) * (value - start.value) / (end.value - start.value)
}
