// The two checks that a reduced grid has to pass. They know nothing of how it was found.
import ./axis { covers, have_same_ends }
import ./grid { Grid, Sample }
import ./symmetry { Symmetry, are_alike }
import ./tolerance { Tolerance }
import ./units { Angle, Brightness }

part proofs/accuracy

// Says whether `other`, at each horizontal angle, is close to the original's plane number `at`.
pub spec fn plane_is_close(
  original: Grid,
  at: Int,
  other: Grid,
  angles: [Angle],
  tolerance: Tolerance,
) -> Bool {
  0 <= at < original.planes.size and every row in 0..original.vertical.size {
    covers(other.vertical, original.vertical[row]) and every angle in angles {
      tolerance.allows(original.planes[at][row], other.sample(angle, original.vertical[row]))
    }
  }
}

fn matches_plane(
  original: Grid,
  at: Size,
  other: Grid,
  angles: [Angle],
  tolerance: Tolerance,
) -> Bool {
  require at < original.planes.size
  proved require have_same_ends(original.vertical, other.vertical)
  claim result == plane_is_close(original, at, other, angles, tolerance)
  claim never panics
  claim terminates

  for row, vertical in original.vertical {
    value = original.planes[at][row]
    if not angles.all(angle => tolerance.allows(value, other.sample(angle, vertical))) {
      return false
    }
  }

  true
}

// At every angle that the original lists, and at its mirror images, `reduced` is close to it.
// They have the same vertical range, and so are dark in the same directions outside it.
pub spec fn stays_close(original: Grid, reduced: Grid, tolerance: Tolerance) -> Bool {
  if loses_roundness(original, reduced) { return false }

  have_same_ends(original.vertical, reduced.vertical) and every at, listed in original.horizontal {
    plane_is_close(original, at, reduced, original.symmetry.images(listed), tolerance)
  }
}

pub fn is_within(original: Grid, reduced: Grid, tolerance: Tolerance) -> Bool {
  claim result == stays_close(original, reduced, tolerance)
  claim never panics
  claim terminates

  if not have_same_ends(original.vertical, reduced.vertical) { return false }
  if loses_roundness(original, reduced) { return false }
  for at, listed in original.horizontal {
    angles = original.symmetry.images(listed)
    if not matches_plane(original, at, reduced, angles, tolerance) { return false }
  }

  true
}

// A single plane stands for endless angles, so checking one of them is only enough if the reduced
// grid is the same at them all.
fn loses_roundness(original: Grid, reduced: Grid) -> Bool {
  original.symmetry is :axial and reduced.planes.any(plane => plane != reduced.planes[0])
}

// Every value is close to the grid's brightness at each angle that the symmetry says is alike.
pub spec fn is_symmetric(grid: Grid, symmetry: Symmetry, tolerance: Tolerance) -> Bool {
  if symmetry == grid.symmetry or symmetry is :asymmetric { return true }
  if symmetry is :axial { return rings_are_even(grid, tolerance) }

  every at, listed in grid.horizontal {
    plane_is_close(grid, at, grid, combined_images(grid.symmetry, symmetry, listed), tolerance)
  }
}

pub fn supports(grid: Grid, symmetry: Symmetry, tolerance: Tolerance) -> Bool {
  claim result == is_symmetric(grid, symmetry, tolerance)
  claim never panics
  claim terminates

  // A grid lists nothing that could contradict its own symmetry.
  if symmetry == grid.symmetry or symmetry is :asymmetric { return true }
  if symmetry is :axial { return is_round(grid, tolerance) }

  for at, listed in grid.horizontal {
    angles = combined_images(grid.symmetry, symmetry, listed)
    if not matches_plane(grid, at, grid, angles, tolerance) { return false }
  }

  true
}

// Unfolds an angle by the declared symmetry, and mirrors the results by the proposed one.
pub fn combined_images(declared: Symmetry, proposed: Symmetry, listed: Angle) -> List<Angle> {
  claim every unfolded in declared.images(listed) {
    every image in proposed.images(unfolded) { result.has(image) }
  }

  claim never panics
  claim terminates

  declared.images(listed).flat_map(angle => proposed.images(angle))
}

pub spec fn rings_are_even(grid: Grid, tolerance: Tolerance) -> Bool {
  every row in 0..grid.vertical.size { is_even(grid.ring(row), tolerance) }
}

pub spec fn is_even(ring: [Brightness], tolerance: Tolerance) -> Bool {
  every value in ring {
    every other in ring { tolerance.allows(value, Sample.exactly(other)) }
  }
}

fn is_round(grid: Grid, tolerance: Tolerance) -> Bool {
  claim result == rings_are_even(grid, tolerance)

  for row in 0..grid.vertical.size {
    if not matches_extremes(grid.ring(row), tolerance) { return false }
  }

  true
}

// Comparing with the two extremes saves comparing every pair.
fn matches_extremes(ring: [Brightness], tolerance: Tolerance) -> Bool {
  claim result == is_even(ring, tolerance)

  (some(dimmest), some(brightest)) = (ring.min(), ring.max()) else return true
  ring.all(value => {
    tolerance.allows(value, Sample.exactly(dimmest))
      and tolerance.allows(value, Sample.exactly(brightest))
  })
}
