// Multiplies all of a lamp's values by one factor.
import ./grid { Grid, Plane }
import ./units { Amount, Brightness }

const significant_digits = 4

// In floats, a product that should end in exactly a half can fall just short of it.
const float_slack = 1e-12

// Returns none if a result isn't a brightness that a file can hold.
pub fn scale(grid: Grid, factor: F64) -> Grid? {
  claim if result is some(scaled) {
    scaled.vertical == grid.vertical and scaled.horizontal == grid.horizontal
  }

  var planes = List<Plane>()
  for plane in grid.planes {
    values = plane.filter_map(value => scale_value(value, factor))
    if values.size != plane.size { return none }
    planes.push(values)
  }

  Grid(grid.vertical, grid.horizontal, planes)
}

// Rounds just once, to the significant digits or to whole units, with a half going up.
fn scale_value(value: Brightness, factor: F64) -> Brightness? {
  units = F64(value.units) * factor * (1.0 + float_slack)
  digits = max(try units.to_int(low: 0), 1).ilog10() + 1
  step = 10.pow(max(digits - significant_digits, 0))
  steps = try (units / F64(step)).round().to_int()
  Brightness.of(Amount.units(try steps.checked_mul(step)))
}
