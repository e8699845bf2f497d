// Searches for angles that interpolation can stand in for.
import ./axis { Span }
import ./grid { Grid }
import ./symmetry { Symmetry }
import ./tolerance { Tolerance }
import ./units { Angle }

// A plane of the original, and a horizontal angle at which the folded grid has to reproduce it.
data Target { angle: Angle, plane: Size }

// Each removal is judged against the original, so the errors of folding and of trimming the two
// axes can't add up to more than the tolerance.
type Search { original: read Grid, folded: Grid, targets: List<Target> }

// Positions on the folded grid's axes.
data Kept { vertical: List<Size>, horizontal: List<Size> }

// Puts the grid in a symmetry that it supports, and removes angles until no one more can go.
pub fn trim(original: Grid, symmetry: Symmetry, tolerance: Tolerance) -> Grid {
  search = Search {
    original,
    folded: original.covering(symmetry),
    targets: find_targets(original, symmetry),
  }

  var kept = Kept {
    vertical: List.filled_by(search.folded.vertical.size, at => at),
    horizontal: List.filled_by(search.folded.horizontal.size, at => at),
  }

  // A stricter first round stops one axis from using up the whole error.
  kept = search.thin_both(kept, halved(tolerance))
  loop {
    fewer = search.thin_both(kept, tolerance)
    if fewer == kept { return select(search.folded, kept) }
    kept = fewer
  }
}

fn halved(tolerance: Tolerance) -> Tolerance {
  Tolerance {
    ..tolerance,
    error: tolerance.error.div(2, :down),
    floor: tolerance.floor.div(2, :down),
  }
}

// The result is sorted by angle.
fn find_targets(original: Grid, symmetry: Symmetry) -> List<Target> {
  var targets = List<Target>()
  for plane, listed in original.horizontal {
    for image in original.symmetry.images(listed) {
      targets.push(Target { angle: symmetry.fold(image), plane })
    }
  }

  targets.sort_by(target => (target.angle, target.plane))
  targets.dedup()
  targets
}

fn Search.thin_both(self, kept: Kept, tolerance: Tolerance) -> Kept {
  sectors = spans(kept.horizontal)
  vertical = thin(kept.vertical, band => sectors.all(sector => @cell_fits(sector, band, tolerance)))
  bands = spans(vertical)
  horizontal =
    thin(kept.horizontal, sector => bands.all(band => @cell_fits(sector, band, tolerance)))
  Kept { vertical, horizontal }
}

fn spans(kept: [Size]) -> List<Span> {
  if kept is [only] { return [Span { low: only, high: only }] }
  List.filled_by(kept.size - 1, at => Span { low: kept[at], high: kept[at + 1] })
}

// Keeps both ends, and stretches each span for as long as it fits. The step doubles, since growing
// a long span by one position at a time would take quadratic time.
fn thin(positions: [Size], fits: fn(Span) -> Bool) -> List<Size> {
  last = positions.size - 1
  var kept: List<Size> = [positions[0]], end = 0
  while end < last {
    low = positions[end]
    end += 1

    var step = 1
    while step > 0 and end < last {
      next = min(end + step, last)
      if fits(Span { low, high: positions[next] }) {
        end = next
        step *= 2
      } else {
        step /= 2
      }
    }

    kept.push(positions[end])
  }

  kept
}

// Says whether a cell's four corners reproduce all the original values in it and on its edges.
fn Search.cell_fits(self, sector: Span, band: Span, tolerance: Tolerance) -> Bool {
  start = @targets.partition_point(target => target.angle < @folded.horizontal[sector.low])
  for target in @targets[start..] {
    if target.angle > @folded.horizontal[sector.high] { break }
    horizontal = sector.blend(@folded.horizontal, target.angle)
    for row in band.low..=band.high {
      sample = @folded.mix(horizontal, band.blend(@folded.vertical, @folded.vertical[row]))
      if not tolerance.allows(@original.planes[target.plane][row], sample) { return false }
    }
  }

  true
}

fn select(grid: Grid, kept: Kept) -> Grid {
  Grid(
    kept.vertical.map(row => grid.vertical[row]),
    kept.horizontal.map(at => grid.horizontal[at]),
    kept.horizontal.map(at => kept.vertical.map(row => grid.planes[at][row])),
  )
}
