import ./reduce { reduce }
import ./renderer { model_brightness, model_mirrors }
import ./samples { coarse_grid, random_grid }
import ./tolerance { Percent, Tolerance }

// The written lamp has 500 where the original has this value.
fn change_from(middle: Brightness) -> Change {
  worst(Grid([0, 45, 90], [0], [[1000, middle, 0]]), Grid([0, 90], [0], [[1000, 0]]))
}

test "the change is rounded up, whichever way the value moves" {
  expect change_from(500) == 0
  expect change_from(each(499.999999999, 500.000000001)) == 0.01
  expect change_from(each(495, 505)) == 0.5
  expect change_from(each(494.99, 505.01, 505.000000001)) == 0.51
}

test "a dark lamp has no change" {
  dark = Grid([0, 90], [0], [[0, 0]])
  expect worst(dark, dark) == 0
}

test "angles that are only implied count" {
  original = Grid([0, 90], [0, 180], [[100, 10], [100, 50]])
  written = Grid([0, 90], [0, 180, 360], [[100, 10], [100, 50], [100, 13]])
  expect worst(original, written) == 3
}

test "the largest values and the widest spans don't overflow" {
  (bright, dimmer): (Brightness, Brightness) = (9_000_000_000, 4_500_000_000)
  even: List<Brightness> = [bright, bright, bright]
  original = Grid([0, 90, 180], [0, 100, 360], [even, [bright, dimmer, bright], even])
  expect worst(original, Grid([0, 180], [0, 360], [[bright, bright], [bright, bright]])) == 50
}

test "the change is the one that a plain renderer sees" (seed: Int, error: Percent, unfold: Bool) {
  original = if seed % 2 == 0 { random_grid(seed) } else { coarse_grid(seed) }
  tolerance = Tolerance { error, floor: 0.5, peak: original.peak() }
  written = reduce(original, tolerance, unfold)

  var largest = 0.0
  for at, listed in original.horizontal {
    for angle in model_mirrors(original, F64(listed)) {
      for row, up in original.vertical {
        seen = model_brightness(written, angle, F64(up))
        largest = max(largest, (seen - F64(original.planes[at][row])).abs())
      }
    }
  }

  percent = if largest == 0.0 { 0.0 } else { 100.0 * largest / F64(original.peak()) }
  expect percent - 1e-9 <= F64(worst(original, written)) < percent + 0.01 + 1e-9
}
