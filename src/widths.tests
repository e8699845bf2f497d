import ./renderer { model_brightness, model_line }
import ./samples { coarse_grid, random_grid }
import ./units { Brightness }

fn has_width(grid: Grid, cut: Cut, edge: Edge, degrees: Degrees) -> Bool {
  width(grid, cut, edge) == degrees
}

test "an oval beam has two widths" {
  oval = Grid([0, 20, 40, 90], [0, 90], [[100, 0, 0, 0], [100, 100, 0, 0]])
  expect has_width(oval, along, :beam, 20.0) and has_width(oval, along, :field, 36.0)
  expect has_width(oval, across, :beam, 60.0) and has_width(oval, across, :field, 76.0)
}

test "a beam may point up, or to one side" {
  expect has_width(Grid([90, 180], [0], [[0, 100]]), along, :beam, 90.0)

  washer = Grid([0, 30, 90], [0, 90, 180], [[0, 0, 0], [0, 0, 0], [0, 100, 0]])
  expect has_width(washer, along, :beam, 45.0)
  expect width(washer, across, :beam) is none
}

test "an even beam is as wide as its vertical range" {
  expect has_width(Grid([0, 90], [0], [[5, 5]]), along, :beam, 180.0)
  expect has_width(Grid([90, 180], [0], [[5, 5]]), along, :beam, 180.0)
  expect has_width(Grid([0, 180], [0], [[5, 5]]), along, :beam, 360.0)
}

test "of a lamp that shines down and up, the brighter lobe is measured" {
  expect has_width(Grid([0, 40, 90, 180], [0], [[100, 0, 0, 90]]), along, :beam, 40.0)
}

test "a value that's exactly at the edge is inside the lobe" {
  plane: List<Brightness> = each([30, 3, 3, 0], [3, 0.3, 0.3, 0])
  expect has_width(Grid([0, 20, 60, 90], [0], [plane]), along, :field, 120)
}

test "so is an interpolated value, which is a third here, beside a peak of ten thirds" {
  grid = Grid([0, 20, 60, 90], [0, 135, 180], [[10, 1, 1, 0], [0, 0, 0, 0], [0, 0, 0, 0]])
  expect has_width(grid, across, :field, 120)
}

test "of two lobes that tie, the one that comes first is measured" {
  expect has_width(Grid([0, 40, 90, 180], [0], [[100, 0, 0, 100]]), along, :beam, 40)
}

test "the brightest lamp with the fewest planes has a width" {
  most: Brightness = 9_223_372_036.854775807
  expect has_width(Grid([0, 180], [0, 360], [[most, 0], [most, 0]]), across, :field, 324)
}

test "the peak's own lobe is measured, though the opposite plane has one as bright" {
  planes: List<List<Brightness>> = [[0, 0, 0, 0], [0, 0, 9, 0], [0, 9, 0, 0], [0, 0, 0, 0]]
  grid = Grid([0, 10, 40, 90], [0, 45, 225, 360], planes)
  expect peak_direction(grid) == Direction { horizontal: 45, vertical: 40 }
  expect width_at_peak(grid, :beam) == 40
}

test "the plane at 360 has the peak if it's brighter than the one at 0" {
  grid = Grid([0, 30, 60], [0, 180, 360], [[0, 0, 0], [0, 0, 0], [0, 9, 0]])
  expect peak_direction(grid) == Direction { horizontal: 360, vertical: 30 }
  expect width_at_peak(grid, :beam) == 30
}

test "the plane opposite 180 is the one at 0, as in the 0-180 cut" {
  grid = Grid([0, 30, 60], [0, 180, 360], [[8, 2, 0], [8, 10, 0], [8, 8, 0]])
  expect width_at_peak(grid, :beam) == 60 and has_width(grid, along, :beam, 60)
}

data Reading { angle: F64, value: F64 }

// Reads the model at each listed angle and every tenth of a degree, from 0 to 180.
fn readings(grid: Grid, around: Angle) -> List<Reading> {
  listed = grid.vertical.map(angle => F64(angle))
  plane = listed.map(up => model_brightness(grid, F64(around), up))
  (listed + List.filled_by(1801, tenths => F64(tenths) / 10.0)).sorted().map(angle => {
    is_lit = listed[0] <= angle <= listed[listed.size - 1]
    Reading { angle, value: if is_lit { model_line(grid.vertical, plane, angle) } else { 0.0 } }
  })
}

// Walks each way from the peak for as long as it's bright. Floats that nearly tie count as equal.
fn walked_width(circle: [Reading], share: F64) -> F64? {
  peak = (try circle.map(reading => reading.value).max()) * (1.0 - 1e-12)
  start = try circle.find_where(reading => reading.value > peak)
  if circle.all(reading => reading.value >= peak * share) { return 360.0 }

  var total = 0.0
  for step in [1, -1] {
    var at = start
    while circle[(at + step).floor_mod(circle.size)].value >= peak * share { at += step }
    end = circle[at.floor_mod(circle.size)].angle + 360.0 * F64(at.floor_div(circle.size))
    total += (end - circle[start].angle).abs()
  }

  total
}

// A walk around the cut through this plane finds the same width, to within a step at each end.
fn check_by_walking(grid: Grid, front: Angle, measure: fn(Edge) -> Degrees?) {
  back = readings(grid, Degrees.units((front.units + 180_000_000) % 360_000_000)).reversed()
  circle =
    readings(grid, front) + back.map(reading => Reading { ..reading, angle: 360.0 - reading.angle })
  for (edge, share) in [(Edge.beam, 0.5), (Edge.field, 0.1)] {
    found = measure(edge)
    match walked_width(circle, share) {
      some(walked) => expect found is some(degrees) and -1e-5 <= F64(degrees) - walked <= 0.20001
      none => expect found is none
    }
  }
}

test "a walk around the lamp finds the same widths, to within a step at each end" (seed: u32) {
  grid = if each(true, false) { random_grid(seed) } else { coarse_grid(seed) }
  for cut in [along, across] {
    check_by_walking(grid, cut.front, edge => width(grid, cut, edge))
  }

  brightest = grid.planes.find_max_by(plane => plane.max() else panic("a plane has values"))
    else panic("a grid has planes")
  check_by_walking(grid, grid.horizontal[brightest], edge => width_at_peak(grid, edge))
}
