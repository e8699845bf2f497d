import ./renderer { expect_within, model_brightness, model_mirrors }
import ./samples { coarse_grid, random_grid }
import ./tolerance { Percent }
import ./units { Angle, Brightness }

fn reduced(grid: Grid, error: Percent, unfold: Bool = false) -> Grid {
  reduce(grid, Tolerance { error, floor: 0, peak: grid.peak() }, unfold)
}

fn circle(values: [Brightness]) -> Grid {
  Grid([0, 90], [0, 90, 180, 270, 360], values.map(value => [500, value]))
}

test "a grid is folded as far as the error allows" {
  grid = circle([100, 110, 102, 111, 100])
  expect reduced(grid, 0) == grid
  expect reduced(grid, 1).symmetry == :bilateral
  expect reduced(grid, 2).symmetry == :quadrant
  expect reduced(grid, 11) == Grid([0, 90], [0], [[500, 100]])
}

test "the range from 90 to 270 is kept, but never introduced" {
  grid = circle([100, 110, 100, 150, 100])
  expect reduced(grid, 0) == grid
  expect reduced(grid.covering(:crosswise), 0).symmetry == :crosswise
}

test "an unfolded grid covers the circle" {
  full = circle([100, 110, 100, 110, 100])
  expect reduced(full.covering(:quadrant), 0, unfold: true) == full
}

test "the extremes of brightness and angle don't overflow" {
  most: Brightness = 9_223_372_036.854775807
  grid = Grid([0, 0.000001, 180], [0, 359.999999, 360], List.filled(3, [most, most, most]))
  expect reduced(grid, each(0, 100), unfold: true).value_count() == 4
  expect reduced(Grid([0, 45, 90], [0], [[0, 0, 0]]), 1).value_count() == 2
}

// The 100 at 200 degrees is exactly 1% from its mirror image, at 160. A fold would move that image
// a little further, since the plane at 180 has to be interpolated, and is rounded up.
test "a fold is passed over if rounding would take it past the error" {
  values: List<Brightness> = [50, 100.9, 101.1, 100, 100.9, 50]
  grid = Grid([0, 90], [0, 130, 190, 200, 230, 360], values.map(value => [500, value]))
  expect supports(grid, :bilateral, Tolerance { error: 1, floor: 0, peak: 500 })
  expect reduced(grid, 1).horizontal == [0, 130, 230, 360]
  expect reduced(grid, 1.0001).symmetry == :bilateral
}

test "a plain renderer finds the error kept and the symmetry true" (seed: u32, unfold: Bool) {
  original = random_grid(seed)
  tolerance = Tolerance { error: each(0, 1, 15), floor: each(0, 2), peak: original.peak() }
  expect_faithful(original, tolerance, unfold)
}

test "it finds the same where rounding matters" (seed: u32, unfold: Bool) {
  for variant in 0..40 {
    original = coarse_grid(Int(seed) * 40 + variant)
    floors: List<Percent> = [0, 50, 70, 90]
    for floor in floors {
      expect_faithful(original, Tolerance { error: 50, floor, peak: original.peak() }, unfold)
    }
  }
}

fn expect_faithful(original: Grid, tolerance: Tolerance, unfold: Bool) {
  written = reduce(original, tolerance, unfold)
  if not unfold { expect written.value_count() <= original.value_count() }
  expect_within(original, written, tolerance)
}

test "no other symmetry that could be written leaves fewer values" (seed: u32) {
  original = if each(true, false) { random_grid(seed) } else { coarse_grid(seed) }
  tolerance = Tolerance { error: each(1, 50), floor: each(0, 70), peak: original.peak() }
  written = reduce(original, tolerance, unfold: false)
  for symmetry in Symmetry.all[..Int(original.symmetry) + 1] {
    if symmetry is :crosswise and original.symmetry is not :crosswise { continue }
    other = trim(original, symmetry, tolerance)
    if supports(original, symmetry, tolerance) and is_within(original, other, tolerance) {
      expect (written.value_count(), Int(written.symmetry)) <= (other.value_count(), Int(symmetry))
    }
  }
}

test "written values are the original's, and only an end plane is interpolated" (
  seed: u32,
  unfold: Bool,
) {
  original = random_grid(seed)
  written = reduced(original, 15, unfold)
  measured = original.horizontal.flat_map(angle => model_mirrors(original, F64(angle)))
  for at, around in written.horizontal {
    if 0 < at < written.horizontal.size - 1 {
      expect measured.any(angle => (angle - F64(around)).abs() < 1e-9)
    }

    for row, up in written.vertical {
      seen = model_brightness(original, F64(around), F64(up))
      expect (F64(written.planes[at][row]) - seen).abs() < 0.51e-9
    }
  }
}
