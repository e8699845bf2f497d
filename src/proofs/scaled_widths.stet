// Why scaling leaves a width alone: each step only compares values, or takes their ratio.
part of widths

// Scaling a lamp by any ratio leaves its widths exactly as they were.
pub proof fn scaling_keeps_widths(a: Grid, b: Grid, ratio: Ratio, cut: Cut, edge: Edge) {
  require ratio.scales_grid(a, b)
  claim width(a, cut, edge) == width(b, cut, edge)

  outlines_scale(a, b, ratio, cut)
  scaling_keeps_lobes(outline(a, cut), outline(b, cut), ratio, edge)
}

pub proof fn scaling_keeps_the_peak(a: Grid, b: Grid, ratio: Ratio, edge: Edge) {
  require ratio.scales_grid(a, b)
  claim peak_direction(a) == peak_direction(b)
  claim width_at_peak(a, edge) == width_at_peak(b, edge)

  peaks_scale(a, b, ratio)
  if peak_direction(a) is some(direction) {
    scaling_keeps_widths(a, b, ratio, Cut { front: direction.horizontal }, edge)
  }
}

pub data Ratio { times: Int, over: Int } where times > 0 and over > 0

spec fn Ratio.scales(self, from: Int, to: Int) -> Bool { from * @times == to * @over }

pub spec fn Ratio.scales_grid(self, from: Grid, to: Grid) -> Bool {
  from.vertical == to.vertical
    and from.horizontal == to.horizontal
    and every at, plane in from.planes {
      every row, value in plane { @scales(value.units, to.planes[at][row].units) }
    }
}

spec fn Ratio.scales_points(self, from: [Point], to: [Point]) -> Bool {
  from.size == to.size and every at, point in from { @scales_point(point, to[at]) }
}

spec fn Ratio.scales_point(self, from: Point, to: Point) -> Bool {
  from.angle == to.angle and @scales(from.value, to.value)
}

proof fn peaks_scale(a: Grid, b: Grid, ratio: Ratio) {
  require ratio.scales_grid(a, b)
  claim ratio.scales(a.peak().units, b.peak().units)
  claim every at, plane in a.planes {
    every row, value in plane { (value == a.peak()) == (b.planes[at][row] == b.peak()) }
  }
}

proof fn outlines_scale(a: Grid, b: Grid, ratio: Ratio, cut: Cut) {
  require ratio.scales_grid(a, b)
  claim ratio.scales_points(outline(a, cut), outline(b, cut))

  prove a.symmetry == b.symmetry

  (front, back) = (a.locate_plane(cut.front), a.locate_plane(cut.back()))
  sides_scale(a, b, ratio, front, back.total_weight())
  sides_scale(a, b, ratio, back, front.total_weight())
}

proof fn sides_scale(a: Grid, b: Grid, ratio: Ratio, plane: Blend, factor: Size) {
  require ratio.scales_grid(a, b)
  require plane.low < a.planes.size and plane.high < a.planes.size and 0 < factor < 1 << 30
  claim ratio.scales_points(side(a, plane, factor), side(b, plane, factor))

  prove every row in 0..a.vertical.size {
    ratio.scales(level(a, plane, row, factor), level(b, plane, row, factor))
  } by {
    multiples_scale(
      ratio,
      a.planes[plane.high][row].units,
      b.planes[plane.high][row].units,
      plane.high_weight * factor,
    )
  }
}

proof fn multiples_scale(ratio: Ratio, from: Int, to: Int, factor: Int) {
  require ratio.scales(from, to)
  claim ratio.scales(from * factor, to * factor)
}

proof fn order_is_kept(a: [Point], b: [Point], ratio: Ratio, factor: Int) {
  require ratio.scales_points(a, b)
  claim every i in 0..a.size {
    every j in 0..a.size {
      (a[i].value * factor < a[j].value) == (b[i].value * factor < b[j].value)
    }
  } by {
    multiples_scale(ratio, a[i].value, b[i].value, factor)
  }
}

proof fn scaling_keeps_lobes(a: [Point], b: [Point], ratio: Ratio, edge: Edge) {
  require is_outline(a) and is_outline(b) and ratio.scales_points(a, b)
  claim lobe_width(a, edge) == lobe_width(b, edge)

  order_is_kept(a, b, ratio, 1)
  start = find_peak(a)
  scaling_keeps_gaps(lap_from(a, start), lap_from(b, start), ratio, edge)
}

proof fn scaling_keeps_gaps(a: [Point], b: [Point], ratio: Ratio, edge: Edge) {
  require is_lap(a) and is_lap(b) and ratio.scales_points(a, b)
  claim gap(a, edge) == gap(b, edge)

  order_is_kept(a, b, ratio, edge.divisor)
  prove every at in 0..a.size {
    edge.is_dim(a[at], a[0].value) == edge.is_dim(b[at], b[0].value)
  }

  prove every bright in 0..a.size {
    every dim in 0..a.size {
      if edge.is_dim(a[dim], a[0].value) and not edge.is_dim(a[bright], a[0].value) {
        reach(a[bright], a[dim], a[0].value, edge) == reach(b[bright], b[dim], b[0].value, edge)
      }
    }
  } by {
    scaling_keeps_reach(a[bright], a[dim], a[0].value, b[bright], b[dim], b[0].value, ratio, edge)
  }
}

proof fn scaling_keeps_reach(
  bright: Point,
  dim: Point,
  peak: Level,
  new_bright: Point,
  new_dim: Point,
  new_peak: Level,
  ratio: Ratio,
  edge: Edge,
) {
  require ratio.scales_point(bright, new_bright)
    and ratio.scales_point(dim, new_dim)
    and ratio.scales(peak, new_peak)
  require edge.is_dim(dim, peak) and not edge.is_dim(bright, peak)
  require edge.is_dim(new_dim, new_peak) and not edge.is_dim(new_bright, new_peak)
  claim reach(bright, dim, peak, edge) == reach(new_bright, new_dim, new_peak, edge)

  step = (dim.angle - bright.angle).abs().units
  (above, new_above) =
    (bright.value * edge.divisor - peak, new_bright.value * edge.divisor - new_peak)
  (fall, new_fall) =
    ((bright.value - dim.value) * edge.divisor, (new_bright.value - new_dim.value) * edge.divisor)
  multiples_scale(ratio, bright.value, new_bright.value, edge.divisor)
  multiples_scale(ratio, dim.value, new_dim.value, edge.divisor)
  multiples_scale(ratio, above, new_above, step)
  quotients_agree(
    ratio,
    above * step,
    fall,
    new_above * step,
    new_fall,
    reach(bright, dim, peak, edge).units,
    reach(new_bright, new_dim, new_peak, edge).units,
  )
}

proof fn quotients_agree(
  ratio: Ratio,
  top: Int,
  bottom: Int,
  new_top: Int,
  new_bottom: Int,
  quotient: Int,
  new_quotient: Int,
) {
  require ratio.scales(top, new_top) and ratio.scales(bottom, new_bottom) and new_bottom > 0
  require quotient * bottom <= top < (quotient + 1) * bottom
  require new_quotient * new_bottom <= new_top < (new_quotient + 1) * new_bottom
  claim quotient == new_quotient

  scaling_keeps_order(quotient * new_bottom, new_top, ratio.over)
}
