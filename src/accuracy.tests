import ./tolerance { Percent }

fn within(error: Percent) -> Tolerance { Tolerance { error, floor: 0, peak: 100 } }

// Makes a grid that only varies at the horizon.
fn around(angles: [Angle], values: [Brightness]) -> Grid {
  Grid([0, 90], angles, values.map(value => [100, value]))
}

fn supported(grid: Grid, error: Percent) -> List<Symmetry> {
  Symmetry.all.filter(symmetry => supports(grid, symmetry, within(error)))
}

test "a removed angle is compared with the line between its neighbors" {
  original = Grid([0, 30, 90], [0], [[120, 100, 66]])
  reduced = Grid([0, 90], [0], [[120, 66]])
  expect is_within(original, reduced, within(2))
  expect not is_within(original, reduced, within(1.9999))
}

test "angles that are only implied are checked too" {
  original = around([0, 90], [10, 50])
  expect is_within(original, around([0, 90, 180, 270, 360], [10, 50, 10, 50, 10]), within(0))
  expect not is_within(original, around([0, 90, 180, 270, 360], [10, 50, 10, 51, 10]), within(1))
}

test "each symmetry is told from the others" {
  circle: List<Angle> = [0, 90, 180, 270, 360]
  expect supported(around(circle, [5, 5, 5, 5, 5]), 0) == Symmetry.all
  expect supported(around(circle, [5, 6, 5, 6, 5]), 0) == Symmetry.all[1..]
  expect supported(around(circle, [5, 6, 7, 6, 5]), 0) == [:bilateral, :asymmetric]
  expect supported(around(circle, [5, 6, 5, 7, 5]), 0) == [:crosswise, :asymmetric]
  expect supported(around(circle, [5, 5, 5, 5, 6]), 0) == [:asymmetric]
}

test "small steps that add up aren't symmetry" {
  drifting = around([0, 90, 180], [100, 101, 102])
  expect not supports(drifting, :axial, within(1.9999))
  expect supports(drifting, :axial, within(2))
}

test "a bright plane whose mirror image wasn't measured isn't mirrored" {
  expect not supports(around([0, 90, 180, 360], [5, 50, 5, 5]), :bilateral, within(10))
  expect not supports(around([0, 180, 270, 360], [5, 5, 50, 5]), :bilateral, within(10))
}

test "a grid with another vertical range isn't close" {
  original = Grid([10, 90], [0], [[5, 5]])
  other: List<Angle> = each([0, 90], [20, 90], [10, 80], [10, 180])
  expect not is_within(original, Grid(other, [0], [[5, 5]]), within(1))
}

test "an unfolded round lamp has to be right all around, and not just at 0" {
  original = around([0], [10])
  expect is_within(original, around([0, 360], [10, 10]), within(1))
  expect not is_within(original, around([0, 360], [10, 50]), within(1))
}
