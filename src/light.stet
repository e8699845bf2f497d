// Estimates a lamp's total light. Reports show it, and `--keep-light` makes a file depend on it.
import math { tau }
import ./ies { Fixture }
import ./units { Angle, Brightness }

// Integrates the interpolated brightness over the sphere.
pub fn lumens(fixture: Fixture) -> F64 {
  grid = fixture.grid
  totals = grid.planes.map(plane => integrate_plane(grid.vertical, plane))

  // The rest of the circle mirrors the listed range, and so has the same mean.
  tau * mean(grid.horizontal, totals) * F64(fixture.header.multiplier)
}

// Integrates the brightness times the sine of its angle. The formula is exact for a straight line
// of any length, so removing an angle that lies on one doesn't change the estimate.
fn integrate_plane(angles: [Angle], plane: [Brightness]) -> F64 {
  var total = 0.0
  for at in 1..angles.size {
    half = F64(angles[at] - angles[at - 1]).to_radians() / 2.0
    middle = F64(angles[at - 1]).to_radians() + half
    (start, end) = (F64(plane[at - 1]), F64(plane[at]))
    total += (start + end) * middle.sin() * half.sin()
    total += (end - start) * middle.cos() * (half.sin() / half - half.cos())
  }

  total
}

fn mean(angles: [Angle], values: [F64]) -> F64 {
  if angles.size == 1 { return values[0] }

  var area = 0.0
  for at in 1..angles.size {
    area += F64(angles[at] - angles[at - 1]) * (values[at - 1] + values[at]) / 2.0
  }

  area / F64(angles[angles.size - 1] - angles[0])
}
