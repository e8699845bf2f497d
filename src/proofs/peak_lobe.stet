// Why the peak's own lobe is measured: its plane starts the outline, and nothing that's
// interpolated for the opposite plane can be brighter.
part of widths

// A width at the peak is measured outward from the peak itself, even if other lobes are as bright.
pub proof fn the_peaks_own_lobe_is_measured(grid: Grid, direction: Direction, edge: Edge) {
  require peak_direction(grid) == direction

  spec points = outline(grid, Cut { front: direction.horizontal })
  claim width_at_peak(grid, edge) == lobe_width(points, edge)
  claim points[find_peak(points)].angle == direction.vertical

  prove every at in 0..grid.horizontal.size {
    every row in 0..grid.vertical.size {
      if grid.horizontal[at] == direction.horizontal and is_first_peak(grid, at, row) {
        points[find_peak(points)].angle == grid.vertical[row]
      }
    }
  } by {
    the_peak_comes_first(grid, at, row)
  }
}

proof fn the_peak_comes_first(grid: Grid, at: Size, row: Size) {
  require at < grid.horizontal.size and row < grid.vertical.size and is_first_peak(grid, at, row)

  spec cut = Cut { front: grid.horizontal[at] }
  spec points = outline(grid, cut)
  claim points[find_peak(points)].angle == grid.vertical[row]

  axis.rises_throughout(grid.horizontal)
  (front, back) = (grid.locate_plane(cut.front), grid.locate_plane(cut.back()))
  prove front == Blend.exactly(at)

  peak = grid.planes[at][row].units * back.total_weight()
  prove every other in 0..grid.vertical.size { level(grid, back, other, 1) <= peak }
  prove every other in 0..grid.vertical.size {
    level(grid, front, other, back.total_weight()) <= peak
  }

  prove every other in 0..row { level(grid, front, other, back.total_weight()) < peak }

  place = row + if grid.vertical[0] > 0 { 1 } else { 0 }
  prove points[place].value == peak and points[place].angle == grid.vertical[row]
  prove every point in points { point.value <= peak }
  prove if peak > 0 { find_peak(points) == place }
}
