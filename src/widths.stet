// Measures how wide a lamp's beam and field are. Reports show them, and no file depends on them.
import ./axis { Blend }
import ./grid { Grid }
import ./peak { Direction, is_dark, is_first_peak, peak_direction }
import ./units { Angle, Degrees }

part proofs/peak_lobe, proofs/scaled_widths

// A vertical slice through the lamp, made of two opposite planes.
pub data Cut { front: Angle }

pub const along = Cut { front: 0 }
pub const across = Cut { front: 90 }

pub fn Cut.back(self) -> Angle {
  if @front < 180 { @front + 180 } else { @front - 180 }
}

// A width is measured where the brightness falls below the cut's peak over this divisor.
pub table Edge | divisor: Int {
  beam         | 2
  field        | 10
}

// Returns the width of the cut's brightest lobe, or none if the cut is dark. A width can jump when
// a value passes the edge, so values are compared exactly, and not as floats.
pub fn width(grid: Grid, cut: Cut, edge: Edge) -> Degrees? {
  claim never panics

  lobe_width(outline(grid, cut), edge)
}

// Returns the width of the peak's own lobe, or none if the lamp is dark.
pub fn width_at_peak(grid: Grid, edge: Edge) -> Degrees? {
  claim (result is none) == is_dark(grid)
  claim never panics

  direction = try peak_direction(grid)
  width(grid, Cut { front: direction.horizontal }, edge)
}

fn lobe_width(points: [Point], edge: Edge) -> Degrees? {
  proved require is_outline(points)
  claim never panics

  peak_at = find_peak(points)
  if points[peak_at].value == 0 { return none }
  360 - gap(lap_from(points, peak_at), edge)
}

fn find_peak(points: [Point]) -> Size {
  require points.size > 0
  claim result < points.size
  claim every at, point in points {
    if at < result {
      point.value < points[result].value
    } else {
      point.value <= points[result].value
    }
  }

  claim never panics

  points.find_max_by(point => point.value) else panic("there are points")
}

// Returns how much of a lap from the peak is outside its lobe, which ends at the first dim point
// and resumes after the last.
fn gap(lap: [Point], edge: Edge) -> Degrees {
  proved require is_lap(lap)
  claim never panics

  peak = lap[0].value
  first = lap.find_where(point => edge.is_dim(point, peak)) else return 0
  last = lap.find_last_where(point => edge.is_dim(point, peak)) else panic("there's a dim point")
  end = lap[first - 1].angle + reach(lap[first - 1], lap[first], peak, edge)
  restart = lap[last + 1].angle - reach(lap[last + 1], lap[last], peak, edge)
  restart - end
}

fn Edge.is_dim(self, point: Point, peak: Level) -> Bool { point.value * @divisor < peak }

spec fn is_lap(points: [Point]) -> Bool {
  0 < points.size <= 1 << 31 and points[0].value == points[points.size - 1].value
}

// Goes once around, back to the same point.
fn lap_from(points: [Point], start: Size) -> List<Point> {
  require start < points.size
  proved require is_outline(points)
  claim result.size == points.size + 1 and is_lap(result)
  claim every at, point in result {
    if start + at < points.size {
      point == points[start + at]
    } else {
      point.angle == points[start + at - points.size].angle + 360
        and point.value == points[start + at - points.size].value
    }
  }

  points[start..] + points[..start + 1].map(point => Point { ..point, angle: point.angle + 360 })
}

// The values of one outline are in proportion to the brightness, with nothing rounded.
data Point { angle: Degrees, value: Level } where 0 <= angle <= 720

// A brightness takes 63 bits, and each of the two weights that multiply it takes 30.
type Level = i128 where 0 <= it <= 1 << 123

spec fn is_outline(points: [Point]) -> Bool {
  0 < points.size <= 1 << 30 and every point in points { point.angle <= 360 }
}

// Goes up the front plane from 0 to 180 degrees, and down the back one from 180 to 360.
fn outline(grid: Grid, cut: Cut) -> List<Point> {
  claim is_outline(result)
  claim never panics

  proof axis.is_short(grid.vertical)
  (front, back) = (grid.locate_plane(cut.front), grid.locate_plane(cut.back()))

  // Multiplying each side by the other's weight gives them a common denominator.
  up = side(grid, front, back.total_weight())
  down = side(grid, back, front.total_weight()).reversed()
  up + down.map(point => Point { ..point, angle: 360 - point.angle })
}

// Outside its vertical range, a lamp is dark.
fn side(grid: Grid, plane: Blend, factor: Int) -> List<Point> {
  require plane.low < grid.planes.size and plane.high < grid.planes.size and 0 < factor < 1 << 30
  spec skipped = if grid.vertical[0] > 0 { 1 } else { 0 }
  spec rows = grid.vertical.size
  claim result.size == skipped + rows + if grid.vertical[rows - 1] < 180 { 1 } else { 0 }
  claim every at, point in result {
    point.angle == grid.vertical[(at - skipped).clamp(0, rows - 1)]
      and point.value
        == if 0 <= at - skipped < rows { level(grid, plane, at - skipped, factor) } else { 0 }
  }

  claim never panics

  (lowest, highest) = (grid.vertical[0], grid.vertical[grid.vertical.size - 1])
  var points = List<Point>()
  if lowest > 0 { points.push(Point { angle: lowest, value: 0 }) }
  for row, angle in grid.vertical {
    points.push(Point { angle, value: level(grid, plane, row, factor) })
  }

  if highest < 180 { points.push(Point { angle: highest, value: 0 }) }
  points
}

fn level(grid: Grid, plane: Blend, row: Size, factor: Int) -> Level {
  require plane.low < grid.planes.size and plane.high < grid.planes.size and 0 < factor < 1 << 30
  require row < grid.vertical.size
  claim never panics

  grid.mix(plane, Blend.exactly(row)).weighted * factor
}

// Returns how far a lobe goes from a bright point toward a dim one, to a millionth of a degree.
fn reach(bright: Point, dim: Point, peak: Level, edge: Edge) -> Degrees {
  require edge.is_dim(dim, peak) and not edge.is_dim(bright, peak)
  claim 0 <= result <= (dim.angle - bright.angle).abs()
  claim never panics

  step = i128((dim.angle - bright.angle).abs().units)
  above_edge = bright.value * edge.divisor - peak
  fall = (bright.value - dim.value) * edge.divisor
  Degrees.units(Int(step.mul_div(above_edge, fall, :floor) else panic("the values differ")))
}
