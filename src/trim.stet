// Searches for angles that interpolation can stand in for.
import ./accuracy { plane_is_close, stays_close }
import ./axis { Span, covers }
import ./bilinear { Fraction }
import ./grid { Grid, Sample }
import ./symmetry { Symmetry }
import ./tolerance { Tolerance, admits, equal_fractions_agree }
import ./units { Angle, Brightness }

part proofs/trim

// An ordinary lamp settles in a few rounds. A contrived one can give up just one angle in each.
const max_rounds = 50

// A plane of the original, and a horizontal angle at which the folded grid has to reproduce it.
data Target { angle: Angle, plane: Size }

// Each removal is judged against the original, so the errors of folding and of trimming the two
// axes can't add up to more than the tolerance.
type Search { original: read Grid, folded: Grid, targets: List<Target> }
  claim @folded.vertical == @original.vertical
  claim every target in @targets { target.plane < @original.planes.size }
  claim are_in_order(@targets)
  claim are_targets_of(@targets, @original, @folded.symmetry)

// Positions on the folded grid's axes.
data Kept { vertical: List<Size>, horizontal: List<Size> }

spec fn Kept.selects_from(self, grid: Grid) -> Bool {
  is_selection(@vertical, grid.vertical.size) and is_selection(@horizontal, grid.horizontal.size)
}

// The positions rise from one end of an axis to the other.
spec fn is_selection(positions: [Size], size: Int) -> Bool {
  positions.size > 0
    and positions[0] == 0
    and positions[positions.size - 1] == size - 1
    and rise(positions)
}

spec fn rise(positions: [Size]) -> Bool {
  every j in 0..positions.size {
    every i in 0..j { positions[i] < positions[j] }
  }
}

spec fn are_in_order(targets: [Target]) -> Bool {
  every j in 0..targets.size {
    every i in 0..j { targets[i].angle <= targets[j].angle }
  }
}

// Puts the grid in a symmetry that it supports, and removes angles until no one more can go, or the
// rounds run out.
pub fn trim(original: Grid, symmetry: Symmetry, tolerance: Tolerance) -> Grid {
  claim result.symmetry == symmetry

  // Only the fold can exceed the tolerance. Removing angles never does.
  claim if stays_close(original, original.covering(symmetry), tolerance) {
    stays_close(original, result, tolerance)
  }

  claim Search.thin_both.calls.size <= max_rounds
  claim never panics
  claim terminates

  search = Search {
    original,
    folded: original.covering(symmetry),
    targets: find_targets(original, symmetry),
  }

  var kept = Kept {
    vertical: List.filled_by(search.folded.vertical.size, at => at),
    horizontal: List.filled_by(search.folded.horizontal.size, at => at),
  }

  spec starts_close = stays_close(original, search.folded, tolerance)
  prove if starts_close { search.fits(kept, tolerance) } by {
    close_grid_fits(search, kept, tolerance)
  }

  // A stricter first round stops one axis from using up the whole error.
  kept = search.thin_both(kept, tolerance.halved())
  for _ in 1..max_rounds {
    // Every cell fits, since it's either one of the first or was tested when it was made.
    invariant if starts_close { search.fits(kept, tolerance) }

    fewer = search.thin_both(kept, tolerance)
    if fewer == kept { break }
    kept = fewer
  }

  trimmed = select(search.folded, kept)
  prove if starts_close { stays_close(original, trimmed, tolerance) } by {
    fitting_grid_is_close(search, kept, trimmed, tolerance)
  }

  trimmed
}

fn find_targets(original: Grid, symmetry: Symmetry) -> List<Target> {
  claim every target in result { target.plane < original.planes.size }
  claim are_in_order(result)
  claim are_targets_of(result, original, symmetry)
  claim never panics

  var targets = List<Target>()
  for plane, listed in original.horizontal {
    invariant every target in targets { target.stands_for_an_image(original, symmetry) }
    invariant every done in 0..plane {
      has_targets(targets, done, original.symmetry.images(original.horizontal[done]), symmetry)
    }

    for image in original.symmetry.images(listed) {
      invariant every target in targets { target.stands_for_an_image(original, symmetry) }
      invariant every done in 0..plane {
        has_targets(targets, done, original.symmetry.images(original.horizontal[done]), symmetry)
      }

      targets.push(Target { angle: symmetry.fold(image), plane })
    }
  }

  targets.sort_by(target => (target.angle, target.plane))
  targets.dedup()
  targets
}

fn Search.thin_both(self, kept: Kept, tolerance: Tolerance) -> Kept {
  proved require kept.selects_from(@folded)
  claim result.selects_from(@folded)
  claim every limit: Tolerance {
    if tolerance.is_at_most(limit) and @fits(kept, limit) { @fits(result, limit) }
  }

  claim result == kept
    or result.vertical.size + result.horizontal.size < kept.vertical.size + kept.horizontal.size
  claim never panics
  claim terminates

  sectors = spans(kept.horizontal)
  vertical = thin(kept.vertical, band => sectors.all(sector => @cell_fits(sector, band, tolerance)))
  bands = spans(vertical)
  horizontal =
    thin(kept.horizontal, sector => bands.all(band => @cell_fits(sector, band, tolerance)))
  prove every limit: Tolerance {
    if tolerance.is_at_most(limit) and @fits(kept, limit) {
      @fits(Kept { vertical, horizontal }, limit)
    }
  } by {
    looser_limit_holds(self, tolerance, limit)
    prove @fits(Kept { ..kept, vertical }, limit)
  }

  Kept { vertical, horizontal }
}

fn spans(kept: [Size]) -> List<Span> {
  require kept.size > 0
  claim result.size == span_count(kept) and every at, span in result { span == span_at(kept, at) }

  if kept is [only] { return [Span { low: only, high: only }] }
  List.filled_by(kept.size - 1, at => Span { low: kept[at], high: kept[at + 1] })
}

// Keeps both ends, and stretches each span for as long as it fits. The step doubles until a span
// fails, and then only halves, since growing a long span by small steps would take quadratic time.
fn thin(positions: [Size], fits: fn(Span) -> Bool) -> List<Size> {
  proved require positions.size > 0 and rise(positions)
  claim result.first() == positions.first() and result.last() == positions.last() and rise(result)
  claim result == positions or result.size < positions.size
  claim every at in 0..span_count(result) {
    has_span(positions, span_at(result, at)) or fits(span_at(result, at))
  }

  claim terminates

  last = positions.size - 1
  var kept: List<Size> = [positions[0]], end = 0
  while end < last {
    invariant 0 <= end <= last and rise(kept)
    invariant kept.first() == positions[0] and kept.last() == positions[end]
    invariant kept == positions[..end + 1] or kept.size <= end
    invariant every at in 0..kept.size - 1 {
      has_span(positions, span_at(kept, at)) or fits(span_at(kept, at))
    }

    spec start = end
    low = positions[end]
    end += 1

    var step = 1, has_overshot = false
    while step > 0 and end < last {
      invariant start < end <= last and 0 <= step and (end == last or step <= end)
      invariant end == start + 1 or fits(Span { low, high: positions[end] })
      decreases (last - end, step)

      next = min(end + step, last)
      if fits(Span { low, high: positions[next] }) { end = next } else { has_overshot = true }
      step = if has_overshot { step / 2 } else { step * 2 }
    }

    kept.push(positions[end])
  }

  kept
}

// Says whether a cell's four corners reproduce all the original values in it and on its edges.
fn Search.cell_fits(self, sector: Span, band: Span, tolerance: Tolerance) -> Bool {
  require sector.low <= sector.high < @folded.horizontal.size
  require band.low <= band.high < @folded.vertical.size
  claim if result { @reproduces(sector, band, tolerance) }
  claim never panics

  proof axis.rises_throughout(@folded.horizontal)
  proof axis.rises_throughout(@folded.vertical)
  start = @targets.partition_point(target => target.angle < @folded.horizontal[sector.low])
  for done, target in @targets[start..] {
    invariant every earlier in @targets[..start + done] {
      every row in 0..@folded.vertical.size {
        @reproduces_value(sector, band, earlier, row, tolerance)
      }
    }

    if target.angle > @folded.horizontal[sector.high] { break }
    horizontal = sector.blend(@folded.horizontal, target.angle)
    for row in band.low..band.high + 1 {
      invariant every earlier in 0..row {
        @reproduces_value(sector, band, target, earlier, tolerance)
      }

      vertical = band.blend(@folded.vertical, @folded.vertical[row])
      value = @original.planes[target.plane][row]
      sample = @folded.mix(horizontal, vertical)
      if not tolerance.allows(value, sample) { return false }

      prove @reproduces_value(sector, band, target, row, tolerance) by {
        bilinear.mix_is_bilinear(
          @folded,
          sector,
          band,
          target.angle,
          @folded.vertical[row],
          horizontal,
          vertical,
        )
        equal_fractions_agree(
          tolerance,
          value,
          bilinear.brightness(@folded, sector, band, target.angle, @folded.vertical[row]),
          sample,
        )
      }
    }
  }

  true
}

fn select(grid: Grid, kept: Kept) -> Grid {
  proved require kept.selects_from(grid)
  claim kept.turns(grid, result)
  claim never panics

  proof axis.rises_throughout(grid.horizontal)
  proof axis.rises_throughout(grid.vertical)
  Grid(
    kept.vertical.map(row => grid.vertical[row]),
    kept.horizontal.map(at => grid.horizontal[at]),
    kept.horizontal.map(at => kept.vertical.map(row => grid.planes[at][row])),
  )
}
