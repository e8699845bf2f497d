import ./samples { coarse_grid, fixture_of, random_grid }
import ./grid { Grid }

fn value_in(report: Str, label: Str) -> Text? {
  report.lines().filter_map(line => line.strip_prefix("  {label}  ")).first()?.trim()
}

test "angles are written in full, and the plane opposite the peak may be interpolated" {
  lamp = """
    TILT=NONE
    1 -1 1 4 5 1 2 0 0 0 1 1 10
    0 20.0 40 90
    0 22.50 135 270 360
    600 400 100 0
    600 1000 200 0
    600 300 0 0
    600 100 0 0
    600 400 100 0
    """
  expect describe(ies.read(lamp)) == """
      symmetry             none
      vertical angles      4
      horizontal angles    5
      brightness values    20
      peak                 1000.0 cd
      peak direction       22.5 horizontal, 20 vertical
      total light          512.5 lm
      beam width 0-180     43.0 deg
      beam width 90-270    43.2 deg
      beam width at peak   37.5 deg
      field width 0-180    94.9 deg
      field width 90-270   80.5 deg
      field width at peak  95.0 deg
    """
}

test "a tie goes to the lowest horizontal angle, and then to the lowest vertical one" {
  lamp = """
    TILT=NONE
    1 -1 1 6 3 1 2 0 0 0 1 1 10
    0 10 20 40 60 90
    0 45 90
    0 100 100 100 100 0
    0 0 800 0 800 0
    0 800 0 0 0 0
    """
  expect describe(ies.read(lamp)) == """
      symmetry             the same in each quadrant
      vertical angles      6
      horizontal angles    3
      brightness values    18
      peak                 800.0 cd
      peak direction       45 horizontal, 20 vertical
      total light          1377.3 lm
      beam width 0-180     70.0 deg
      beam width 90-270    10.0 deg
      beam width at peak   15.0 deg
      field width 0-180    86.0 deg
      field width 90-270   18.0 deg
      field width at peak  27.0 deg
    """
}

test "the plane opposite the peak may come from symmetry" {
  lamp = """
    TILT=NONE
    1 -1 1 4 5 1 2 0 0 0 1 1 10
    0 20 40 90
    90 135 180 225 270
    600 100 0 0
    600 400 0 0
    600 500 100 0
    600 1000 200 0
    600 700 100 0
    """
  expect describe(ies.read(lamp)) == """
      symmetry             mirrored in the 90-270 plane
      vertical angles      4
      horizontal angles    5
      brightness values    20
      peak                 1000.0 cd
      peak direction       225 horizontal, 20 vertical
      total light          751.7 lm
      beam width 0-180     60.0 deg
      beam width 90-270    41.7 deg
      beam width at peak   42.5 deg
      field width 0-180    120.0 deg
      field width 90-270   81.0 deg
      field width at peak  100.0 deg
    """
}

test "a dark lamp has no direction, and no widths" {
  lamp = """
    TILT=NONE
    1 -1 1 2 1 1 2 0 0 0 1 1 10
    0 90
    0
    0 0
    """
  expect describe(ies.read(lamp)) == """
      symmetry             the same all around
      vertical angles      2
      horizontal angles    1
      brightness values    2
      peak                 0.0 cd
      peak direction       dark
      total light          0.0 lm
      beam width 0-180     dark
      beam width 90-270    dark
      beam width at peak   dark
      field width 0-180    dark
      field width 90-270   dark
      field width at peak  dark
    """
}

test "a summary shows a change at the peak" {
  before = Grid([0, 30, 60, 90], [0, 45, 90], [[0, 0, 0, 0], [0, 9, 0, 0], [0, 0, 0, 0]])
  after = Grid([0, 60, 90], [0, 45, 90], [[0, 0, 0], [0, 9, 0], [0, 0, 0]])
  summary = compare(fixture_of(before), fixture_of(after), 0, 0)
  expect value_in(summary, "peak direction")
    == "45 horizontal, 30 vertical -> 45 horizontal, 60 vertical"
  expect value_in(summary, "beam width at peak") == "30.0 deg -> 45.0 deg"
  expect value_in(summary, "field width at peak") == "54.0 deg -> 81.0 deg"
}

// Goes through the values in the file's order, and keeps the first of the brightest.
fn model_direction(grid: Grid) -> Text {
  var largest = 0, direction = "dark"
  for at, around in grid.horizontal {
    for row, up in grid.vertical {
      if grid.planes[at][row].units > largest {
        largest = grid.planes[at][row].units
        direction = "{F64(around)} horizontal, {F64(up)} vertical"
      }
    }
  }

  direction
}

test "any lit lamp's report points at its largest value, and gives widths there" (seed: u32) {
  for grid in [random_grid(seed), coarse_grid(seed)] {
    report = describe(fixture_of(grid))
    expect value_in(report, "peak direction") == model_direction(grid)

    is_lit = grid.planes.any(plane => plane.any(value => value > 0))
    for label in ["beam width at peak", "field width at peak"] {
      expect value_in(report, label) is some(width)
        and if is_lit { width.ends_with(" deg") } else { width == "dark" }
    }
  }
}
