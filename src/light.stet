// Estimates for people to read. Only `--keep-light` makes a file depend on one, the total light.
import math { tau }
import ./axis { Blend }
import ./ies { Fixture }
import ./grid { Grid }
import ./peak { Direction, is_dark, is_first_peak, peak_direction }
import ./units { Angle, Brightness, Degrees }

part proofs/light, proofs/peak

// Integrates the interpolated brightness over the sphere.
pub fn lumens(fixture: Fixture) -> F64 {
  grid = fixture.grid
  totals = grid.planes.map(plane => integrate_plane(grid.vertical, plane))

  // The rest of the circle mirrors the listed range, and so has the same mean.
  tau * mean(grid.horizontal, totals) * F64(fixture.header.multiplier)
}

// Integrates the brightness times the sine of its angle. The formula is exact for a straight line
// of any length, so removing an angle that lies on one doesn't change the estimate.
fn integrate_plane(angles: [Angle], plane: [Brightness]) -> F64 {
  var total = 0.0
  for at in 1..angles.size {
    half = F64(angles[at] - angles[at - 1]).to_radians() / 2.0
    middle = F64(angles[at - 1]).to_radians() + half
    (start, end) = (F64(plane[at - 1]), F64(plane[at]))
    total += (start + end) * middle.sin() * half.sin()
    total += (end - start) * middle.cos() * (half.sin() / half - half.cos())
  }

  total
}

fn mean(angles: [Angle], values: [F64]) -> F64 {
  if angles.size == 1 { return values[0] }

  var area = 0.0
  for at in 1..angles.size {
    area += F64(angles[at] - angles[at - 1]) * (values[at - 1] + values[at]) / 2.0
  }

  area / F64(angles[angles.size - 1] - angles[0])
}

// A vertical slice through the lamp, made of two opposite planes.
pub data Cut { front: Angle }

pub const along = Cut { front: 0 }
pub const across = Cut { front: 90 }

pub fn Cut.back(self) -> Angle {
  if @front < 180 { @front + 180 } else { @front - 180 }
}

// A width is measured where the brightness falls below the cut's peak over this divisor.
pub table Edge | divisor: Int {
  beam         | 2
  field        | 10
}

// Returns the width of the cut's brightest lobe, or none if the cut is dark. A width can jump when
// a value passes the edge, so values are compared exactly, and not as floats.
pub fn width(grid: Grid, cut: Cut, edge: Edge) -> Degrees? {
  claim never panics

  lobe_width(outline(grid, cut), edge)
}

// Returns the width of the peak's own lobe, or none if the lamp is dark.
pub fn width_at_peak(grid: Grid, edge: Edge) -> Degrees? {
  claim (result is none) == is_dark(grid)
  claim never panics

  direction = try peak_direction(grid)
  width(grid, Cut { front: direction.horizontal }, edge)
}

// A width at the peak is measured outward from the peak itself, even if other lobes are as bright.
pub proof fn the_peaks_own_lobe_is_measured(grid: Grid, direction: Direction, edge: Edge) {
  require peak_direction(grid) == direction

  spec points = outline(grid, Cut { front: direction.horizontal })
  claim width_at_peak(grid, edge) == lobe_width(points, edge)
  claim points[find_peak(points)].angle == direction.vertical

  prove every at in 0..grid.horizontal.size {
    every row in 0..grid.vertical.size {
      if grid.horizontal[at] == direction.horizontal and is_first_peak(grid, at, row) {
        points[find_peak(points)].angle == grid.vertical[row]
      }
    }
  } by {
    the_peak_comes_first(grid, at, row)
  }
}

// Scaling a lamp by any ratio leaves its widths exactly as they were.
pub proof fn scaling_keeps_widths(a: Grid, b: Grid, ratio: Ratio, cut: Cut, edge: Edge) {
  require ratio.scales_grid(a, b)
  claim width(a, cut, edge) == width(b, cut, edge)

  outlines_scale(a, b, ratio, cut)
  scaling_keeps_lobes(outline(a, cut), outline(b, cut), ratio, edge)
}

pub proof fn scaling_keeps_the_peak(a: Grid, b: Grid, ratio: Ratio, edge: Edge) {
  require ratio.scales_grid(a, b)
  claim peak_direction(a) == peak_direction(b)
  claim width_at_peak(a, edge) == width_at_peak(b, edge)

  peaks_scale(a, b, ratio)
  if peak_direction(a) is some(direction) {
    scaling_keeps_widths(a, b, ratio, Cut { front: direction.horizontal }, edge)
  }
}

pub data Ratio { times: Int, over: Int } where times > 0 and over > 0

spec fn Ratio.scales(self, from: Int, to: Int) -> Bool { from * @times == to * @over }

pub spec fn Ratio.scales_grid(self, from: Grid, to: Grid) -> Bool {
  from.vertical == to.vertical
    and from.horizontal == to.horizontal
    and every at, plane in from.planes {
      every row, value in plane { @scales(value.units, to.planes[at][row].units) }
    }
}

fn lobe_width(points: [Point], edge: Edge) -> Degrees? {
  proved require is_outline(points)
  claim never panics

  peak_at = find_peak(points)
  if points[peak_at].value == 0 { return none }
  360 - gap(lap_from(points, peak_at), edge)
}

fn find_peak(points: [Point]) -> Size {
  require points.size > 0
  claim result < points.size
  claim every at, point in points {
    if at < result {
      point.value < points[result].value
    } else {
      point.value <= points[result].value
    }
  }

  claim never panics

  points.find_max_by(point => point.value) else panic("there are points")
}

// Returns how much of a lap from the peak is outside its lobe, which ends at the first dim point
// and resumes after the last.
fn gap(lap: [Point], edge: Edge) -> Degrees {
  proved require is_lap(lap)
  claim never panics

  peak = lap[0].value
  first = lap.find_where(point => edge.is_dim(point, peak)) else return 0
  last = lap.find_last_where(point => edge.is_dim(point, peak)) else panic("there's a dim point")
  end = lap[first - 1].angle + reach(lap[first - 1], lap[first], peak, edge)
  restart = lap[last + 1].angle - reach(lap[last + 1], lap[last], peak, edge)
  restart - end
}

fn Edge.is_dim(self, point: Point, peak: Level) -> Bool { point.value * @divisor < peak }

spec fn is_lap(points: [Point]) -> Bool {
  0 < points.size <= 1 << 31 and points[0].value == points[points.size - 1].value
}

// Goes once around, back to the same point.
fn lap_from(points: [Point], start: Size) -> List<Point> {
  require start < points.size
  proved require is_outline(points)
  claim result.size == points.size + 1 and is_lap(result)
  claim every at, point in result {
    if start + at < points.size {
      point == points[start + at]
    } else {
      point.angle == points[start + at - points.size].angle + 360
        and point.value == points[start + at - points.size].value
    }
  }

  points[start..] + points[..start + 1].map(point => Point { ..point, angle: point.angle + 360 })
}

// The values of one outline are in proportion to the brightness, with nothing rounded.
data Point { angle: Degrees, value: Level } where 0 <= angle <= 720

// A brightness takes 63 bits, and each of the two weights that multiply it takes 30.
type Level = i128 where 0 <= it <= 1 << 123

spec fn is_outline(points: [Point]) -> Bool {
  0 < points.size <= 1 << 30 and every point in points { point.angle <= 360 }
}

// Goes up the front plane from 0 to 180 degrees, and down the back one from 180 to 360.
fn outline(grid: Grid, cut: Cut) -> List<Point> {
  claim is_outline(result)
  claim never panics

  proof axis.is_short(grid.vertical)
  (front, back) = (grid.locate_plane(cut.front), grid.locate_plane(cut.back()))

  // Multiplying each side by the other's weight gives them a common denominator.
  up = side(grid, front, back.total_weight())
  down = side(grid, back, front.total_weight()).reversed()
  up + down.map(point => Point { ..point, angle: 360 - point.angle })
}

// Outside its vertical range, a lamp is dark.
fn side(grid: Grid, plane: Blend, factor: Int) -> List<Point> {
  require plane.low < grid.planes.size and plane.high < grid.planes.size and 0 < factor < 1 << 30
  spec skipped = if grid.vertical[0] > 0 { 1 } else { 0 }
  spec rows = grid.vertical.size
  claim result.size == skipped + rows + if grid.vertical[rows - 1] < 180 { 1 } else { 0 }
  claim every at, point in result {
    point.angle == grid.vertical[(at - skipped).clamp(0, rows - 1)]
      and point.value
        == if 0 <= at - skipped < rows { level(grid, plane, at - skipped, factor) } else { 0 }
  }

  claim never panics

  (lowest, highest) = (grid.vertical[0], grid.vertical[grid.vertical.size - 1])
  var points = List<Point>()
  if lowest > 0 { points.push(Point { angle: lowest, value: 0 }) }
  for row, angle in grid.vertical {
    points.push(Point { angle, value: level(grid, plane, row, factor) })
  }

  if highest < 180 { points.push(Point { angle: highest, value: 0 }) }
  points
}

fn level(grid: Grid, plane: Blend, row: Size, factor: Int) -> Level {
  require plane.low < grid.planes.size and plane.high < grid.planes.size and 0 < factor < 1 << 30
  require row < grid.vertical.size
  claim never panics

  grid.mix(plane, Blend.exactly(row)).weighted * factor
}

// Returns how far a lobe goes from a bright point toward a dim one, to a millionth of a degree.
fn reach(bright: Point, dim: Point, peak: Level, edge: Edge) -> Degrees {
  require edge.is_dim(dim, peak) and not edge.is_dim(bright, peak)
  claim 0 <= result <= (dim.angle - bright.angle).abs()
  claim never panics

  step = i128((dim.angle - bright.angle).abs().units)
  above_edge = bright.value * edge.divisor - peak
  fall = (bright.value - dim.value) * edge.divisor
  Degrees.units(Int(step.mul_div(above_edge, fall, :floor) else panic("the values differ")))
}
