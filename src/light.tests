import math { pi }
import ./grid { Grid }
import ./peak { peak_candelas }
import ./renderer { model_brightness, model_line }
import ./samples { coarse_grid, fixture_of, random_grid }
import ./widths { Edge, across, along, width, width_at_peak }

fn lumens_of(grid: Grid) -> F64 { lumens(fixture_of(grid)) }

fn is_close(a: F64, b: F64) -> Bool { (a - b).abs() <= 1e-9 * b.abs() }

test "total light matches integrals that were worked by hand" {
  expect is_close(lumens_of(Grid([0, 180], [0], [[100, 100]])), 400.0 * pi)
  expect is_close(lumens_of(Grid([90, 180], [0], [[100, 100]])), 200.0 * pi)
  expect is_close(lumens_of(Grid([0, 90], [0], [[100, 0]])), 200.0 * pi - 400.0)
  expect is_close(lumens_of(Grid([0, 90], [0, 30, 90], [[0, 0], [60, 60], [60, 60]])), 100.0 * pi)
}

test "the multiplier applies, and the ballast factor doesn't" {
  fixture = ies.read("TILT=NONE\n1 -1 2.5 2 1 1 2 0 0 0 0.9 1 9 0 180 0 10 10")
  expect is_close(lumens(fixture), 100.0 * pi)
  expect peak_candelas(fixture) == 25.0
}

test "unfolding doesn't change the total light" (seed: u32) {
  grid = random_grid(seed)
  expect is_close(lumens_of(grid.covering(:asymmetric)), lumens_of(grid))
}

fn scaled(grid: Grid, factor: Size) -> Grid {
  Grid(
    grid.vertical,
    grid.horizontal,
    grid.planes.map(plane => plane.map(value => Brightness(value * factor))),
  )
}

test "scaling a lamp scales its light, and leaves its widths alone" (seed: u32) {
  for grid in [random_grid(seed), coarse_grid(seed)] {
    for factor in [3, 10, 1_000_003] {
      brighter = scaled(grid, factor)
      expect is_close(lumens_of(brighter), lumens_of(grid) * F64(factor))
      for edge in Edge.all {
        for cut in [along, across] { expect width(brighter, cut, edge) == width(grid, cut, edge) }
        expect width_at_peak(brighter, edge) == width_at_peak(grid, edge)
      }
    }
  }
}

test "adding up small patches of the sphere gives the same total light" (seed: u32) {
  grid = random_grid(seed)
  var total = 0.0
  for around in 0..360 {
    plane = grid.vertical.map(up => model_brightness(grid, F64(around) + 0.5, F64(up)))
    for degree in 0..grid.vertical[grid.vertical.size - 1].to_int(:down) {
      up = F64(degree) + 0.5
      total += model_line(grid.vertical, plane, up) * up.to_radians().sin() * (pi / 180.0).powi(2)
    }
  }

  expect (lumens_of(grid) - total).abs() <= 0.003 * total
}
