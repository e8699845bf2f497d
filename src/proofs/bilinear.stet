part of bilinear

pub proof fn mix_is_bilinear(
  grid: Grid,
  sector: Span,
  band: Span,
  around: Angle,
  up: Angle,
  across: Blend,
  along: Blend,
) {
  require across.reads(sector, grid.horizontal, around) and along.reads(band, grid.vertical, up)
  claim brightness(grid, sector, band, around, up).equals(grid.mix(across, along))

  (near, far) = (grid.planes[sector.low], grid.planes[sector.high])
  start = line(grid.vertical, band, up, near[band.low].units, near[band.high].units)
  end = line(grid.vertical, band, up, far[band.low].units, far[band.high].units)
  (height, weight) = (length(grid.vertical, band), along.low_weight + along.high_weight)
  (near_sum, far_sum) = (
    weighed(along, band, near[band.low].units, near[band.high].units),
    weighed(along, band, far[band.low].units, far[band.high].units),
  )
  weighing_follows_the_line(
    grid.vertical,
    band,
    up,
    along,
    near[band.low].units,
    near[band.high].units,
  )
  weighing_follows_the_line(
    grid.vertical,
    band,
    up,
    along,
    far[band.low].units,
    far[band.high].units,
  )
  weighing_follows_the_line(grid.horizontal, sector, around, across, near_sum, far_sum)
  lines_scale(grid.horizontal, sector, around, near_sum, far_sum, height, start, end, weight)
  prove grid.mix(across, along).weighted == weighed(across, sector, near_sum, far_sum)
}

// What a blend makes of the values at a span's two ends.
spec fn weighed(blend: Blend, span: Span, start: Int, end: Int) -> Int {
  if blend.low != blend.high { return start * blend.low_weight + end * blend.high_weight }
  if blend.low == span.low { start } else { end }
}

proof fn weighing_follows_the_line(
  angles: [Angle],
  span: Span,
  angle: Angle,
  blend: Blend,
  start: Int,
  end: Int,
) {
  require is_rising(angles) and blend.reads(span, angles, angle)
  claim weighed(blend, span, start, end) * length(angles, span)
    == line(angles, span, angle, start, end) * (blend.low_weight + blend.high_weight)

  axis.rises_throughout(angles)
}

proof fn lines_scale(
  angles: [Angle],
  span: Span,
  angle: Angle,
  a: Int,
  b: Int,
  m: Int,
  c: Int,
  d: Int,
  n: Int,
) {
  require span.holds(angles, angle) and a * m == c * n and b * m == d * n
  claim line(angles, span, angle, a, b) * m == line(angles, span, angle, c, d) * n
}

pub proof fn neighbors_give_what_is_seen(grid: Grid, around: Angle, up: Angle) {
  require covers(grid.horizontal, around) and covers(grid.vertical, up)
  claim is_seen(
    grid,
    around,
    up,
    grid.mix(locate(grid.horizontal, around), locate(grid.vertical, up)),
  )

  (across, along) = (locate(grid.horizontal, around), locate(grid.vertical, up))
  prove every sector: Span {
    every band: Span {
      if sector.brackets(grid.horizontal, around) and band.brackets(grid.vertical, up) {
        brightness(grid, sector, band, around, up).equals(grid.mix(across, along))
      }
    }
  } by {
    mix_is_bilinear(grid, sector, band, around, up, across, along)
  }
}

pub spec fn first_plane_at(grid: Grid, up: Angle) -> Fraction {
  require covers(grid.vertical, up)

  (plane, along) = (grid.planes[0], locate(grid.vertical, up))
  Fraction {
    top: plane[along.low].units * along.low_weight + plane[along.high].units * along.high_weight,
    bottom: along.total_weight(),
  }
}

pub proof fn equal_planes_show_the_first(grid: Grid, angle: Angle, up: Angle) {
  require covers(grid.vertical, up) and every plane in grid.planes { plane == grid.planes[0] }
  claim first_plane_at(grid, up).equals(grid.sample(angle, up))

  (seen, across) = (first_plane_at(grid, up), grid.locate_plane(angle))
  prove grid.sample(angle, up).weighted == seen.top * across.total_weight()
}
