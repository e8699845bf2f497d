// How bright a lamp is at its brightest, and in which direction.
import ./grid { Grid }
import ./ies { Fixture }
import ./units { Angle }

pub fn peak_candelas(fixture: Fixture) -> F64 {
  F64(fixture.grid.peak()) * F64(fixture.header.multiplier)
}

pub data Direction { horizontal: Angle, vertical: Angle }

// Returns the listed angles that have the largest value, or none if the lamp is dark.
pub fn peak_direction(grid: Grid) -> Direction? {
  claim (result is none) == is_dark(grid)
  claim if result is some(direction) { is_brightest(grid, direction) }
  claim never panics

  peak = grid.peak()
  if peak == 0 { return none }
  at = grid.planes.find_where(plane => plane.has(peak)) else panic("a plane has the peak")
  row = grid.planes[at].find(peak) else panic("this plane has the peak")
  Direction { horizontal: grid.horizontal[at], vertical: grid.vertical[row] }
}

pub spec fn is_dark(grid: Grid) -> Bool {
  every plane in grid.planes {
    every value in plane { value == 0 }
  }
}

spec fn is_brightest(grid: Grid, direction: Direction) -> Bool {
  any at, around in grid.horizontal {
    any row, up in grid.vertical {
      around == direction.horizontal and up == direction.vertical and is_first_peak(grid, at, row)
    }
  }
}

// No value is larger. Both axes rise, so a tie goes to the lowest horizontal angle, and then to the
// lowest vertical one.
pub spec fn is_first_peak(grid: Grid, peak_at: Size, peak_row: Size) -> Bool {
  require peak_at < grid.horizontal.size and peak_row < grid.vertical.size

  peak = grid.planes[peak_at][peak_row]
  every at, plane in grid.planes {
    every row, value in plane {
      if at < peak_at or (at == peak_at and row < peak_row) { value < peak } else { value <= peak }
    }
  }
}
