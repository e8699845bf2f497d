import ./renderer { expect_within, model_lumens }
import ./samples { coarse_grid, fixture_of, random_grid }
import ./tolerance { Percent }

// Also has a plain renderer check the error and the symmetry.
fn kept(grid: Grid, error: Percent, floor: Percent = 0, unfold: Bool = false) -> Grid {
  original = fixture_of(grid, multiplier: 2)
  tolerance = Tolerance { error, floor, peak: grid.peak() }
  written = reduce_keeping_light(original, tolerance, unfold)
  expect_within(grid, written, tolerance)
  written
}

test "a trimmed lamp is scaled, unless its light is already within 0.1%" {
  expect kept(Grid([0, 90], [0, 90], [[1000, 250], [1010, 252.5]]), 5)
    == Grid([0, 90], [0], [[1005, 251.3]])
  expect kept(Grid([0, 90], [0, 90], [[1000, 0], [1002.003, 0]]), 5).planes == [[1001, 0]]
  expect kept(Grid([0, 90], [0, 90], [[1000, 0], [1002.002, 0]]), 5).planes == [[1000, 0]]
  expect kept(Grid([0, 45, 90], [0], [[0, 0, 0]]), 5) == Grid([0, 90], [0], [[0, 0]])
}

// At 5% only the ends are left, and their factor would take the 96 above 102.
test "a lamp is trimmed less if its factor would exceed the error" {
  grid = Grid([0, 5, 10, 50, 70, 90], [0], [[100, 96, 100, 104, 103, 100]])
  tolerance = Tolerance { error: 5, floor: 0, peak: 104 }
  expect reduce(grid, tolerance, unfold: false).vertical == [0, 90]
  expect kept(grid, 5) == Grid([0, 5, 10, 50, 90], [0], [[100.3, 96.31, 100.3, 104.3, 100.3]])
}

test "the floor is given up before the error, which still allows a fold" {
  written = kept(Grid([0, 10, 20, 90], [0, 90], [[1000, 8, 0, 0], [1008, 8, 0, 0]]), 1, floor: 1)
  expect written.vertical == [0, 10, 20, 90] and written.symmetry == :axial
}

test "a lamp that trimming would leave dark keeps its light" {
  grid = Grid([0, 45, 90], [0], [[0, 100, 0]])
  expect kept(grid, 100) == grid and kept(grid, 0, floor: 100) == grid
}

test "a lamp is trimmed less if its values would be too large, or too small to scale" {
  bright = Grid([0, 45, 90], [0], [[9_200_000_000, 4_800_000_000, 0]])
  expect kept(bright, 5) == bright

  dim = Grid([0, 45, 90], [0], [[0.00000002, 0.000000021, 0.00000002]])
  expect kept(dim, 5) == dim
}

// Floats can't integrate over such small angles, so `check` gives the same line two totals.
test "a lamp isn't trimmed if even an error of 0 changes its light" {
  needle = Grid([0, 0.000001, 0.000002], [0], [[2, 1, 0]])
  expect kept(needle, 0) == needle
  expect kept(needle, 0, unfold: true) == needle.covering(:asymmetric)
}

test "a lamp is unfolded without rounding, if that would change its light" {
  grid = Grid([0, 90], [90, 270], [[0, 0], [0.000000001, 0]])
  circle = kept(grid, 1, unfold: true)
  expect circle.horizontal == [0, 90, 270, 360]
  expect circle.ring(0) == [0.000000001, 0, 0.000000001, 0]
}

test "a plain renderer finds both the light and the error kept" (seed: u32, unfold: Bool) {
  original = if each(true, false) { random_grid(seed) } else { coarse_grid(seed) }
  written = kept(original, each(0, 1, 15, 100), each(0, 2), unfold)
  expect (model_lumens(written) - model_lumens(original)).abs() <= model_lumens(original) * 0.001
  if unfold { expect written.symmetry == :asymmetric }
}
