// Chooses the grid to write when the total light has to be kept, as well as the error.
import ./accuracy { is_within, stays_close, supports }
import ./grid { Grid }
import ./ies { Fixture }
import ./light { lumens }
import ./reduce { reduce }
import ./rules
import ./scaling { scale }
import ./tolerance { Tolerance }

const max_drift = 0.001

// The total light is within 0.1% of the original's, as `check` works them out.
pub spec fn keeps_light(original: Fixture, written: Fixture) -> Bool {
  (lumens(written) - lumens(original)).abs() <= lumens(original) * 0.001
}

// Scaling can take a value past the error. The lamp is then trimmed less, which leaves more room
// for the factor, and tends to bring that closer to 1.
pub fn reduce_keeping_light(original: Fixture, chosen: Tolerance, unfold: Bool) -> Grid {
  claim keeps_light(original, Fixture { ..original, grid: result })
  claim stays_close(original.grid, result, chosen)
  claim rules.keeps_error(original.grid, result, chosen) by {
    rules.closeness_keeps_error(original.grid, result, chosen)
  }

  claim rules.has_symmetry(original.grid, result.symmetry, chosen) by {
    rules.support_gives_symmetry(original.grid, result.symmetry, chosen)
  }

  claim if chosen.floor == 0 { rules.keeps_dark(original.grid, result) } by {
    rules.no_floor_keeps_dark(original.grid, result, chosen)
  }

  claim if unfold { result.symmetry is :asymmetric }

  // A lamp whose light is already close enough is left as it was trimmed.
  spec usual = reduce(original.grid, chosen, unfold)
  claim if keeps_light(original, Fixture { ..original, grid: usual }) { result == usual }
  claim terminates

  var tolerance = chosen
  loop {
    invariant tolerance == chosen or not keeps_light(original, Fixture { ..original, grid: usual })
    decreases tolerance.error.units + tolerance.floor.units

    trimmed = reduce(original.grid, tolerance, unfold)
    if restore_light(original, trimmed) is some(grid) and is_acceptable(original, grid, chosen) {
      return grid
    }

    if tolerance.error == 0 and tolerance.floor == 0 { break }
    tolerance = tightened(tolerance)
  }

  whole = if unfold { unfold_exactly(original.grid) } else { original.grid }
  if not is_acceptable(original, whole, chosen) { panic("an untrimmed lamp keeps its light") }
  whole
}

// The floor goes first, since a small one can add much light around a narrow beam. Halving the
// error as often would leave too little of it to trim a noisy lamp at all.
fn tightened(tolerance: Tolerance) -> Tolerance {
  half = tolerance.halved()
  if tolerance.floor > 0 { Tolerance { ..tolerance, floor: half.floor } } else { half }
}

// Returns none if the values would be too large, as they are if trimming left no light to scale.
fn restore_light(original: Fixture, take trimmed: Grid) -> Grid? {
  if has_same_light(original, trimmed) { return trimmed }
  scale(trimmed, lumens(original) / lumens(Fixture { ..original, grid: trimmed }))
}

fn has_same_light(original: Fixture, grid: Grid) -> Bool {
  wanted = lumens(original)
  (lumens(Fixture { ..original, grid }) - wanted).abs() <= wanted * max_drift
}

fn is_acceptable(original: Fixture, grid: Grid, chosen: Tolerance) -> Bool {
  has_same_light(original, grid)
    and is_within(original.grid, grid, chosen)
    and supports(original.grid, grid.symmetry, chosen)
}

// A lamp from 90 to 270 may have no plane that stands for 0, and rounding an interpolated one can
// change its light. So each side of 0 gets the whole slope between the two planes around it, which
// adds up to the same light.
fn unfold_exactly(grid: Grid) -> Grid {
  circle = grid.covering(:asymmetric)
  if grid.symmetry is not :crosswise or grid.horizontal.has(180) { return circle }

  last = circle.planes.size - 1
  var planes = circle.planes
  planes[0] = circle.planes[last - 1]
  planes[last] = circle.planes[1]
  Grid(circle.vertical, circle.horizontal, planes)
}
