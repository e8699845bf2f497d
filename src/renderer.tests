// A model for the tests: a plain renderer in floats, which shares no code with the program.
import ./grid { Grid }
import ./units { Angle }

pub fn model_line(angles: [Angle], values: [F64], angle: F64) -> F64 {
  for at in 1..angles.size {
    (low, high) = (F64(angles[at - 1]), F64(angles[at]))
    if angle <= high {
      return values[at - 1] + (values[at] - values[at - 1]) * (angle - low) / (high - low)
    }
  }

  values[values.size - 1]
}

// Returns the horizontal angles that a grid's range says are like this one, or a spread of them.
pub fn model_mirrors(grid: Grid, angle: F64) -> List<F64> {
  last = grid.horizontal[grid.horizontal.size - 1]
  if last == 0 { return List.filled_by(9, at => F64(at) * 45.0) }
  if last == 360 { return [angle] }
  if last == 180 { return [angle, 360.0 - angle] }

  sideways = if angle <= 180.0 { 180.0 - angle } else { 540.0 - angle }
  if last == 270 { [angle, sideways] } else { [angle, sideways, 360.0 - angle, 360.0 - sideways] }
}

pub fn model_brightness(grid: Grid, around: F64, up: F64) -> F64 {
  (first, last) = (F64(grid.horizontal[0]), F64(grid.horizontal[grid.horizontal.size - 1]))
  mirrors = model_mirrors(grid, around)
  listed = mirrors.first_where(angle => first <= angle <= last) else panic("one is in the range")
  ring = grid.planes.map(plane => model_line(grid.vertical, plane.map(value => F64(value)), up))
  model_line(grid.horizontal, ring, listed)
}
