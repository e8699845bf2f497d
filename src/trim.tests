import ./accuracy { is_within }
import ./samples { random_grid }
import ./tolerance { Percent }

fn trimmed(grid: Grid, error: Percent, floor: Percent = 0) -> Grid {
  trim(grid, grid.symmetry, Tolerance { error, floor, peak: grid.peak() })
}

test "with no error, only angles on a straight line go" {
  grid = Grid(
    [0, 10, 40, 50, 90],
    [0, 30, 90],
    [[0.9, 0.8, 0.5, 0, 0], [0.9, 0.7, 0.1, 0, 0], [0.9, 0.7, 0.1, 0, 0]],
  )
  expect trimmed(grid, 0).vertical == [0, 40, 50, 90]
  expect trimmed(grid, 0).horizontal == [0, 30, 90]
  expect trimmed(Grid([0, 90], [0, 30, 90], [[9, 1], [9, 2], [9, 4]]), 0).horizontal == [0, 90]
}

test "the errors of the two axes don't add up" {
  // Each edge bulges by under 1%, and the middle by twice that.
  dome = Grid([0, 45, 90], [0, 45, 90], [[100, 101, 100], [101, 102, 101], [100, 101, 100]])
  expect trimmed(dome, 1).value_count() == 6
  expect trimmed(dome, 2).value_count() == 4
}

test "dim noise only goes if there's a floor" {
  noisy = Grid([0, 10, 30, 50, 70, 90], [0], [[1000, 0, 0.1, 0, 0.2, 0]])
  expect trimmed(noisy, 5) == noisy
  expect trimmed(noisy, 5, floor: 0.02).vertical == [0, 10, 90]
}

fn positions_except(size: Size, removed: Int?) -> List<Size> {
  positions: List<Size> = List.filled_by(size, at => at)
  positions.filter(at => at != removed)
}

test "the result is within the error, and wouldn't be with one angle fewer" (seed: u32) {
  original = random_grid(seed)
  tolerance = Tolerance { error: each(0, 1, 10), floor: 0, peak: original.peak() }
  reduced = trim(original, original.symmetry, tolerance)
  expect is_within(original, reduced, tolerance)

  all = Kept {
    vertical: positions_except(reduced.vertical.size, none),
    horizontal: positions_except(reduced.horizontal.size, none),
  }

  for at in 1..all.vertical.size - 1 {
    fewer = Kept { ..all, vertical: positions_except(all.vertical.size, at) }
    expect not is_within(original, select(reduced, fewer), tolerance)
  }

  for at in 1..all.horizontal.size - 1 {
    fewer = Kept { ..all, horizontal: positions_except(all.horizontal.size, at) }
    expect not is_within(original, select(reduced, fewer), tolerance)
  }
}

// Testing a span takes a step for each position in it. Finding one among 2^12 positions needs at
// most 12 doublings and 12 halvings, and none of those tries more than twice the length that's
// kept.
test "whichever spans fit, a pass takes about n log n steps" (answers: [Bool; 12]) {
  period = each(1..=12)
  positions = positions_except(4096, none)
  var steps = 0
  _ = thin(positions, span => {
    steps += span.high - span.low
    answers[span.high % period]
  })

  expect steps <= 2 * 12 * 2 * positions.size
}
