// The rules about a reduced grid, as a user would put them. They range over every angle, and so
// share none of the lists of mirror images, or the shortcuts, that the checks use.
import ./accuracy { combined_images, is_symmetric, plane_is_close, stays_close }
import ./axis { covers }
import ./bilinear { Fraction }
import ./grid { Grid, Sample }
import ./symmetry { Symmetry, alike_angles_fold_together, are_alike }
import ./tolerance { Tolerance, equal_fractions_agree }
import ./units { Angle, Brightness }

part proofs/rules

// At every angle that the original lists or implies, the written grid is within the error.
pub spec fn keeps_error(original: Grid, written: Grid, tolerance: Tolerance) -> Bool {
  every at, listed in original.horizontal {
    every angle: Angle {
      if are_alike(original.symmetry, listed, angle) {
        shows_plane(written, angle, original, at, tolerance)
      }
    }
  }
}

// Each value that the original lists or implies matches its brightness at every angle that the
// symmetry says is alike.
pub spec fn has_symmetry(original: Grid, claimed: Symmetry, tolerance: Tolerance) -> Bool {
  every at, listed in original.horizontal {
    every angle: Angle {
      every image: Angle {
        if are_alike(original.symmetry, listed, angle) and are_alike(claimed, angle, image) {
          shows_plane(original, image, original, at, tolerance)
        }
      }
    }
  }
}

// Each direction in which the original lists or implies a 0 is wholly dark in the written grid.
pub spec fn keeps_dark(original: Grid, written: Grid) -> Bool {
  every at, listed in original.horizontal {
    every angle: Angle {
      every row, up in original.vertical {
        if are_alike(original.symmetry, listed, angle) and original.planes[at][row] == 0 {
          covers(written.vertical, up) and written.sample(angle, up).weighted == 0
        }
      }
    }
  }
}

// What a renderer sees of the grid at this angle is close to the original's plane number `at`.
spec fn shows_plane(
  grid: Grid,
  angle: Angle,
  original: Grid,
  at: Int,
  tolerance: Tolerance,
) -> Bool {
  0 <= at < original.planes.size and every row, up in original.vertical {
    covers(grid.vertical, up) and tolerance.allows(original.planes[at][row], grid.sample(angle, up))
  }
}
