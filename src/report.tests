import ./samples { coarse_grid, random_grid }

fn fixture_of(grid: Grid) -> Fixture {
  Fixture { ..ies.read("TILT=NONE\n1 -1 1 2 1 1 2 0 0 0 1 1 9 0 90 0 5 0"), grid }
}

fn value_in(report: Str, label: Str) -> Text? {
  report.lines().filter_map(line => line.strip_prefix("  {label}  ")).first()?.trim()
}

// Goes through the values in the file's order, and keeps the first of the brightest.
fn model_direction(grid: Grid) -> Text {
  var largest = 0, direction = "dark"
  for at, around in grid.horizontal {
    for row, up in grid.vertical {
      if grid.planes[at][row].units > largest {
        largest = grid.planes[at][row].units
        direction = "{F64(around)} horizontal, {F64(up)} vertical"
      }
    }
  }

  direction
}

test "any lit lamp's report points at its largest value, and gives widths there" (seed: u32) {
  for grid in [random_grid(seed), coarse_grid(seed)] {
    report = describe(fixture_of(grid))
    expect value_in(report, "peak direction") == model_direction(grid)

    is_lit = grid.planes.any(plane => plane.any(value => value > 0))
    for label in ["beam width at peak", "field width at peak"] {
      expect value_in(report, label) is some(width)
        and if is_lit { width.ends_with(" deg") } else { width == "dark" }
    }
  }
}
