// A model for the tests: a plain renderer in floats, which shares no code with the program.
import math { tau }
import ./grid { Grid }
import ./tolerance { Tolerance }
import ./units { Angle }

pub fn model_line(angles: [Angle], values: [F64], angle: F64) -> F64 {
  for at in 1..angles.size {
    (low, high) = (F64(angles[at - 1]), F64(angles[at]))
    if angle <= high {
      return values[at - 1] + (values[at] - values[at - 1]) * (angle - low) / (high - low)
    }
  }

  values[values.size - 1]
}

// Returns the horizontal angles that a grid's range says are like this one, or a spread of them.
pub fn model_mirrors(grid: Grid, angle: F64) -> List<F64> {
  last = grid.horizontal[grid.horizontal.size - 1]
  if last == 0 { return List.filled_by(9, at => F64(at) * 45.0) }
  if last == 360 { return [angle] }
  if last == 180 { return [angle, 360.0 - angle] }

  sideways = if angle <= 180.0 { 180.0 - angle } else { 540.0 - angle }
  if last == 270 { [angle, sideways] } else { [angle, sideways, 360.0 - angle, 360.0 - sideways] }
}

pub fn model_brightness(grid: Grid, around: F64, up: F64) -> F64 {
  (first, last) = (F64(grid.horizontal[0]), F64(grid.horizontal[grid.horizontal.size - 1]))
  mirrors = model_mirrors(grid, around)
  listed = mirrors.first_where(angle => first <= angle <= last) else panic("one is in the range")
  ring = grid.planes.map(plane => model_line(grid.vertical, plane.map(value => F64(value)), up))
  model_line(grid.horizontal, ring, listed)
}

// Averages each ring, and integrates the straight lines between the rings by parts.
pub fn model_lumens(grid: Grid) -> F64 {
  var total = 0.0
  for row in 1..grid.vertical.size {
    (low, high) = (F64(grid.vertical[row - 1]).to_radians(), F64(grid.vertical[row]).to_radians())
    (start, end) = (ring_mean(grid, row - 1), ring_mean(grid, row))
    slope = (end - start) / (high - low)
    total += start * low.cos() - end * high.cos() + slope * (high.sin() - low.sin())
  }

  tau * total
}

fn ring_mean(grid: Grid, row: Size) -> F64 {
  (angles, last) = (grid.horizontal, grid.horizontal.size - 1)
  if last == 0 { return F64(grid.planes[0][row]) }

  var total = 0.0
  for at, plane in grid.planes {
    total += F64(plane[row]) * F64(angles[min(at + 1, last)] - angles[max(at - 1, 0)]) / 2.0
  }

  total / F64(angles[last] - angles[0])
}

// The written grid keeps the error, and the original's values support its symmetry.
pub fn expect_within(original: Grid, written: Grid, tolerance: Tolerance) {
  for at, plane in original.planes {
    for row, exact in plane {
      (value, up) = (F64(exact), F64(original.vertical[row]))
      allowed =
        max(value * F64(tolerance.error), F64(tolerance.peak) * F64(tolerance.floor)) / 100.0

      // This is for the model's own rounding.
      limit = allowed + min(1e-10, F64(tolerance.peak) * 1e-12)
      for around in model_mirrors(original, F64(original.horizontal[at])) {
        expect (model_brightness(written, around, up) - value).abs() <= limit
        for image in model_mirrors(written, around) {
          expect (model_brightness(original, image, up) - value).abs() <= limit
        }
      }
    }
  }
}
