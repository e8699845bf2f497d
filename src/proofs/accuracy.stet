part of accuracy

// Unfolding a grid, or leaving it in its own symmetry, is within any tolerance, even 0.
pub proof fn unfolding_is_exact(original: Grid, target: Symmetry, tolerance: Tolerance) {
  require target == original.symmetry or target is :asymmetric
  claim stays_close(original, original.covering(target), tolerance)

  unfolded = original.covering(target)
  axis.rises_throughout(original.horizontal)

  prove every at, listed in original.horizontal {
    every image in original.symmetry.images(listed) {
      any position, angle in unfolded.horizontal {
        angle == target.fold(image) and unfolded.planes[position] == original.planes[at]
      }
    }
  } by {
    symmetry.alike_angles_fold_together(original.symmetry, listed, image)
    prove original.symmetry.fold(target.fold(image)) == listed
  }

  prove every at, listed in original.horizontal {
    plane_is_close(original, at, unfolded, original.symmetry.images(listed), tolerance)
  } by {
    copies_are_close(original, at, unfolded, original.symmetry.images(listed), tolerance)
  }
}

proof fn copies_are_close(
  original: Grid,
  at: Int,
  other: Grid,
  angles: [Angle],
  tolerance: Tolerance,
) {
  require 0 <= at < original.planes.size and other.vertical == original.vertical
  require every image in angles {
    any position, angle in other.horizontal {
      angle == other.symmetry.fold(image) and other.planes[position] == original.planes[at]
    }
  }

  claim plane_is_close(original, at, other, angles, tolerance)
}
