// Why the checks in accuracy.stet are enough.
part of rules

pub proof fn closeness_keeps_error(original: Grid, written: Grid, tolerance: Tolerance) {
  require stays_close(original, written, tolerance)
  claim keeps_error(original, written, tolerance)

  prove every at, listed in original.horizontal {
    every angle: Angle {
      if are_alike(original.symmetry, listed, angle) {
        shows_plane(written, angle, original, at, tolerance)
      }
    }
  } by {
    prove plane_is_close(original, at, written, original.symmetry.images(listed), tolerance)
    if original.symmetry is :axial {
      prove every row, up in original.vertical {
        covers(written.vertical, up)
          and tolerance.allows(original.planes[at][row], written.sample(angle, up))
      } by {
        equal_planes_look_alike(written, listed, angle, up, original.planes[at][row], tolerance)
      }
    }
  }
}

proof fn equal_planes_look_alike(
  grid: Grid,
  a: Angle,
  b: Angle,
  up: Angle,
  value: Brightness,
  tolerance: Tolerance,
) {
  require covers(grid.vertical, up) and every plane in grid.planes { plane == grid.planes[0] }
  claim tolerance.allows(value, grid.sample(a, up)) == tolerance.allows(value, grid.sample(b, up))

  seen: Fraction = bilinear.first_plane_at(grid, up)
  bilinear.equal_planes_show_the_first(grid, a, up)
  bilinear.equal_planes_show_the_first(grid, b, up)  // The same goes for the other angle.
  equal_fractions_agree(tolerance, value, seen, grid.sample(a, up))  // Both samples are `seen`,
  equal_fractions_agree(tolerance, value, seen, grid.sample(b, up))  // so they get one verdict.
}

pub proof fn no_floor_keeps_dark(original: Grid, written: Grid, tolerance: Tolerance) {
  require keeps_error(original, written, tolerance)
  claim if tolerance.floor == 0 { keeps_dark(original, written) }
}

pub proof fn support_gives_symmetry(grid: Grid, claimed: Symmetry, tolerance: Tolerance) {
  require is_symmetric(grid, claimed, tolerance)
  claim has_symmetry(grid, claimed, tolerance)

  prove every at, listed in grid.horizontal {
    every angle: Angle {
      every image: Angle {
        if are_alike(grid.symmetry, listed, angle) and are_alike(claimed, angle, image) {
          shows_plane(grid, image, grid, at, tolerance)
        }
      }
    }
  } by {
    if claimed == grid.symmetry or claimed is :asymmetric or grid.symmetry is :axial {
      implied_plane_matches(grid, at, image, tolerance)
    } else if claimed is :axial {
      even_rings_match(grid, at, image, tolerance)
    } else {
      images = combined_images(grid.symmetry, claimed, listed)
      prove grid.symmetry.images(listed).has(angle) and claimed.images(angle).has(image)
      prove images.has(image)
    }
  }
}

proof fn implied_plane_matches(grid: Grid, at: Int, image: Angle, tolerance: Tolerance) {
  require 0 <= at < grid.horizontal.size
  require grid.symmetry.fold(image) == grid.symmetry.fold(grid.horizontal[at])
  claim shows_plane(grid, image, grid, at, tolerance)

  axis.rises_throughout(grid.horizontal)
}

// Any angle's brightness is between those of two listed planes, and both of those are close.
proof fn even_rings_match(grid: Grid, at: Int, image: Angle, tolerance: Tolerance) {
  require 0 <= at < grid.horizontal.size and accuracy.rings_are_even(grid, tolerance)
  claim shows_plane(grid, image, grid, at, tolerance)

  axis.rises_throughout(grid.vertical)
  across = grid.locate_plane(image)
  prove every row, up in grid.vertical {
    tolerance.allows(grid.planes[at][row], grid.sample(image, up))
  } by {
    ring = grid.ring(row)
    allows_all_between(
      tolerance,
      ring[at],
      ring[across.low],
      ring[across.high],
      grid.sample(image, up),
    )
  }
}

proof fn allows_all_between(
  tolerance: Tolerance,
  value: Brightness,
  a: Brightness,
  b: Brightness,
  sample: Sample,
) {
  require tolerance.allows(value, Sample.exactly(a)) and tolerance.allows(value, Sample.exactly(b))
  require min(a, b).units * sample.weight <= sample.weighted <= max(a, b).units * sample.weight
  claim tolerance.allows(value, sample)
}
