// Why the search keeps the error. A grid is close to the original just when each of its cells
// reproduces the targets that it holds, and every new cell is tested for that.
part of trim

spec fn span_count(positions: [Size]) -> Int { max(positions.size - 1, 1) }

spec fn span_at(positions: [Size], at: Int) -> Span {
  require 0 <= at < positions.size

  Span { low: positions[at], high: positions[min(at + 1, positions.size - 1)] }
}

spec fn has_span(positions: [Size], span: Span) -> Bool {
  positions.size > 0 and any at in 0..span_count(positions) { span_at(positions, at) == span }
}

// There's a target for each listed angle and each mirror image, and there are no others.
spec fn are_targets_of(targets: [Target], original: Grid, symmetry: Symmetry) -> Bool {
  (every target in targets { target.stands_for_an_image(original, symmetry) })
    and every plane, listed in original.horizontal {
      has_targets(targets, plane, original.symmetry.images(listed), symmetry)
    }
}

spec fn Target.stands_for_an_image(self, original: Grid, symmetry: Symmetry) -> Bool {
  @plane < original.horizontal.size
    and any image in original.symmetry.images(original.horizontal[@plane]) {
      symmetry.fold(image) == @angle
    }
}

spec fn has_targets(targets: [Target], plane: Int, images: [Angle], symmetry: Symmetry) -> Bool {
  every image in images {
    any target in targets {
      target.plane == plane and target.angle == symmetry.fold(image)
    }
  }
}

// `selected` is the grid with just the kept angles.
spec fn Kept.turns(self, grid: Grid, selected: Grid) -> Bool {
  selected.symmetry == grid.symmetry
    and picks(grid.vertical, @vertical, selected.vertical)
    and picks(grid.horizontal, @horizontal, selected.horizontal)
    and every at, position in @horizontal {
      picks(grid.planes[position], @vertical, selected.planes[at])
    }
}

spec fn picks<T: Exact>(items: [T], positions: [Size], picked: [T]) -> Bool {
  picked.size == positions.size and every at, position in positions {
    position < items.size and identical(picked[at], items[position])
  }
}

spec fn Search.fits(self, kept: Kept, tolerance: Tolerance) -> Bool {
  kept.horizontal.size > 0
    and kept.vertical.size > 0
    and every i in 0..span_count(kept.horizontal) {
      every j in 0..span_count(kept.vertical) {
        @reproduces(span_at(kept.horizontal, i), span_at(kept.vertical, j), tolerance)
      }
    }
}

spec fn Search.reproduces(self, sector: Span, band: Span, tolerance: Tolerance) -> Bool {
  opaque

  every target in @targets {
    every row in 0..@folded.vertical.size {
      @reproduces_value(sector, band, target, row, tolerance)
    }
  }
}

// If the cell holds this value of the original, then its corners interpolate to near enough that.
spec fn Search.reproduces_value(
  self,
  sector: Span,
  band: Span,
  target: Target,
  row: Int,
  tolerance: Tolerance,
) -> Bool {
  require target.plane < @original.planes.size and 0 <= row < @folded.vertical.size

  up = @folded.vertical[row]
  if not (sector.holds(@folded.horizontal, target.angle) and band.holds(@folded.vertical, up)) {
    return true
  }

  admits(
    tolerance,
    @original.planes[target.plane][row],
    bilinear.brightness(@folded, sector, band, target.angle, up),
  )
}

proof fn looser_limit_holds(search: Search, strict: Tolerance, loose: Tolerance) {
  require strict.is_at_most(loose)
  claim every sector: Span {
    every band: Span {
      if search.reproduces(sector, band, strict) { search.reproduces(sector, band, loose) }
    }
  }

  prove every value: Brightness {
    every seen: Fraction {
      if seen.bottom > 0 and admits(strict, value, seen) { admits(loose, value, seen) }
    }
  }
}

// The selected grid's cell (i, j) and the search's own view of that cell agree on a target.
proof fn cell_agrees(
  search: Search,
  kept: Kept,
  selected: Grid,
  i: Size,
  j: Size,
  target: Target,
  image: Angle,
  row: Int,
  tolerance: Tolerance,
) {
  require kept.selects_from(search.folded) and kept.turns(search.folded, selected)
  require i < span_count(kept.horizontal) and j < span_count(kept.vertical)
  require target.plane < search.original.planes.size and 0 <= row < search.folded.vertical.size
  require selected.symmetry.fold(image) == target.angle

  spec up = search.folded.vertical[row]
  spec sector = span_at(kept.horizontal, i)
  spec band = span_at(kept.vertical, j)
  spec value = search.original.planes[target.plane][row]

  require covers(selected.vertical, up)

  claim if sector.holds(search.folded.horizontal, target.angle)
      and band.holds(search.folded.vertical, up) {
    search.reproduces_value(sector, band, target, row, tolerance)
      == tolerance.allows(value, selected.sample(image, up))
  } by {
    own_sector = Span { low: i, high: min(i + 1, kept.horizontal.size - 1) }
    own_band = Span { low: j, high: min(j + 1, kept.vertical.size - 1) }
    seen = bilinear.brightness(selected, own_sector, own_band, target.angle, up)
    prove seen == bilinear.brightness(search.folded, sector, band, target.angle, up)
    equal_fractions_agree(tolerance, value, seen, selected.sample(image, up))
  }
}

proof fn close_grid_fits(search: Search, kept: Kept, tolerance: Tolerance) {
  require kept.selects_from(search.folded) and kept.turns(search.folded, search.folded)
  require stays_close(search.original, search.folded, tolerance)
  claim search.fits(kept, tolerance)

  (original, folded) = (search.original, search.folded)
  prove every i in 0..span_count(kept.horizontal) {
    every j in 0..span_count(kept.vertical) {
      every target in search.targets {
        every row in 0..folded.vertical.size {
          search.reproduces_value(
            span_at(kept.horizontal, i),
            span_at(kept.vertical, j),
            target,
            row,
            tolerance,
          )
        }
      }
    }
  } by {
    images = original.symmetry.images(original.horizontal[target.plane])
    prove plane_is_close(original, target.plane, folded, images, tolerance)
    if images.first_where(each => folded.symmetry.fold(each) == target.angle) is some(image) {
      cell_agrees(search, kept, folded, i, j, target, image, row, tolerance)
    }
  }
}

proof fn fitting_grid_is_close(search: Search, kept: Kept, selected: Grid, tolerance: Tolerance) {
  require kept.selects_from(search.folded) and kept.turns(search.folded, selected)
  require search.fits(kept, tolerance)
  require stays_close(search.original, search.folded, tolerance)
  claim stays_close(search.original, selected, tolerance)

  original = search.original
  axis.rises_throughout(original.vertical)
  prove axis.have_same_ends(original.vertical, selected.vertical)
  prove every plane, listed in original.horizontal {
    every row, up in original.vertical {
      every image in original.symmetry.images(listed) {
        tolerance.allows(original.planes[plane][row], selected.sample(image, up))
      }
    }
  } by {
    target_is_close(
      search,
      kept,
      selected,
      Target { angle: selected.symmetry.fold(image), plane },
      image,
      row,
      tolerance,
    )
  }
}

proof fn target_is_close(
  search: Search,
  kept: Kept,
  selected: Grid,
  target: Target,
  image: Angle,
  row: Int,
  tolerance: Tolerance,
) {
  require kept.selects_from(search.folded) and kept.turns(search.folded, selected)
  require search.fits(kept, tolerance)
  require search.targets.has(target) and selected.symmetry.fold(image) == target.angle
  require 0 <= row < search.folded.vertical.size

  spec up = search.folded.vertical[row]

  require covers(selected.vertical, up)

  claim tolerance.allows(search.original.planes[target.plane][row], selected.sample(image, up))

  i = span_around(selected.horizontal, target.angle)
  j = span_around(selected.vertical, up)
  prove search.reproduces(span_at(kept.horizontal, i), span_at(kept.vertical, j), tolerance)
  cell_agrees(search, kept, selected, i, j, target, image, row, tolerance)
}

spec fn span_around(angles: [Angle], angle: Angle) -> Int {
  require axis.is_rising(angles) and covers(angles, angle)
  claim 0 <= result < max(angles.size - 1, 1)
  claim angles[result] <= angle <= angles[min(result + 1, angles.size - 1)]

  max((angles.find_where(listed => listed >= angle) else 0) - 1, 0)
}
