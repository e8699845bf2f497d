// A lamp's brightness in every direction. Vertical angles run from 0, straight down, to 180, and
// horizontal angles go around that axis.
import ./axis { Blend, Span, is_rising }
import ./bilinear
import ./symmetry { Symmetry }
import ./units { Amount, Angle, Brightness }

// The values at one horizontal angle, one for each vertical angle.
pub type Plane = List<Brightness>

pub type Grid {
  pub readonly symmetry: Symmetry,
  pub readonly vertical: List<Angle>,
  pub readonly horizontal: List<Angle>,
  pub readonly planes: List<Plane>,
}
  claim @vertical.size >= 2 and is_rising(@vertical)
  claim @horizontal.size >= 1 and is_rising(@horizontal)
  claim @horizontal[0] == @symmetry.first and @horizontal[@horizontal.size - 1] == @symmetry.last
  claim @planes.size == @horizontal.size
  claim every plane in @planes { plane.size == @vertical.size }

// The horizontal angles have to span the range of one of the symmetries.
pub fn Grid.new(
  take vertical: List<Angle>,
  take horizontal: List<Angle>,
  take planes: List<Plane>,
) -> Grid {
  require vertical.size >= 2 and every i in 1..vertical.size { vertical[i - 1] < vertical[i] }
  require horizontal.size >= 1
    and every i in 1..horizontal.size { horizontal[i - 1] < horizontal[i] }
  require planes.size == horizontal.size and every plane in planes { plane.size == vertical.size }
  claim result.vertical == vertical and result.horizontal == horizontal and result.planes == planes

  symmetry = Symmetry.of_range(horizontal[0], horizontal[horizontal.size - 1])
    else panic("the horizontal angles span a symmetry's range")
  Grid { symmetry, vertical, horizontal, planes }
}

pub fn Grid.value_count(self) -> Int {
  claim result == @planes.sum(plane => plane.size)
  claim never panics

  proof axis.is_short(@vertical)
  @vertical.size * @horizontal.size
}

// Returns the values at one vertical angle, one from each plane.
pub fn Grid.ring(self, row: Size) -> List<Brightness> {
  require row < @vertical.size

  @planes.map(plane => plane[row])
}

pub fn Grid.peak(self) -> Brightness {
  claim any plane in @planes { plane.has(result) }
  claim every plane in @planes {
    every value in plane { value <= result }
  }

  claim never panics

  @planes.filter_map(plane => plane.max()).max() else panic("a grid has values")
}

// An interpolated brightness, as the exact fraction `weighted / weight` of a Brightness's units.
pub data Sample { weighted: i128, weight: Int } where weighted >= 0 and weight > 0

pub fn Sample.exactly(value: Brightness) -> Sample { Sample { weighted: value.units, weight: 1 } }

pub fn Sample.rounded(self) -> Brightness {
  claim -@weight <= 2 * (result.units * @weight - @weighted) <= @weight

  Amount.units(Int(@weighted.div_round(@weight, :half_even) else panic("the weight isn't 0")))
}

// Interpolates between four values. `bilinear.mix_is_bilinear` says exactly what it gives.
pub fn Grid.mix(self, horizontal: Blend, vertical: Blend) -> Sample {
  require horizontal.low < @horizontal.size and horizontal.high < @horizontal.size
  require vertical.low < @vertical.size and vertical.high < @vertical.size
  claim never panics

  // Interpolating never makes light or loses it: the result is within the range of the four.
  spec near = @planes[horizontal.low]
  spec far = @planes[horizontal.high]
  spec dimmest =
    min(min(near[vertical.low], near[vertical.high]), min(far[vertical.low], far[vertical.high]))
  spec brightest =
    max(max(near[vertical.low], near[vertical.high]), max(far[vertical.low], far[vertical.high]))
  claim dimmest.units * result.weight <= result.weighted <= brightest.units * result.weight

  Sample {
    weighted: weigh(@planes[horizontal.low], vertical) * horizontal.low_weight
      + weigh(@planes[horizontal.high], vertical) * horizontal.high_weight,
    weight: horizontal.total_weight() * vertical.total_weight(),
  }
}

fn weigh(plane: [Brightness], blend: Blend) -> i128 {
  i128(plane[blend.low].units) * blend.low_weight
    + i128(plane[blend.high].units) * blend.high_weight
}

// Returns what a renderer sees in a direction, which has to be in the grid's vertical range.
pub fn Grid.sample(self, horizontal: Angle, vertical: Angle) -> Sample {
  require @vertical[0] <= vertical <= @vertical[@vertical.size - 1]
  claim never panics
  claim bilinear.is_seen(self, @symmetry.fold(horizontal), vertical, result)

  // In a direction that was measured, it's the measurement.
  claim every at, listed in @horizontal {
    every row, up in @vertical {
      if listed == @symmetry.fold(horizontal) and up == vertical {
        result == Sample.exactly(@planes[at][row])
      }
    }
  }

  proof bilinear.neighbors_give_what_is_seen(self, @symmetry.fold(horizontal), vertical)
  @mix(@locate_plane(horizontal), axis.locate(@vertical, vertical))
}

// Finds the listed planes that stand for any horizontal angle.
pub fn Grid.locate_plane(self, horizontal: Angle) -> Blend {
  axis.locate(@horizontal, @symmetry.fold(horizontal))
}

pub fn Grid.plane_at(self, horizontal: Angle) -> Plane {
  claim never panics
  claim result.size == @vertical.size
  claim every at, listed in @horizontal {
    if listed == @symmetry.fold(horizontal) { result == @planes[at] }
  }

  blend = @locate_plane(horizontal)
  if blend.low == blend.high { return @planes[blend.low] }
  List.filled_by(@vertical.size, at => @mix(blend, Blend.exactly(at)).rounded())
}

// Returns the planes in another symmetry's range, whether they're listed or implied. So
// `:asymmetric` unfolds a grid, and a stronger symmetry folds it by dropping the rest. If an end of
// the range wasn't measured, its plane is interpolated.
pub fn Grid.covering(self, symmetry: Symmetry) -> Grid {
  claim result.symmetry == symmetry and result.vertical == @vertical
  claim never panics
  claim terminates
  claim @lists_images(result.horizontal, symmetry)
  claim every at, angle in result.horizontal { result.planes[at] == @plane_at(angle) }

  angles = @angles_in(symmetry)
  planes = angles.map(angle => @plane_at(angle))
  Grid(@vertical, angles, planes)
}

// The angles include each listed one and each mirror image that's in the symmetry's range.
pub spec fn Grid.lists_images(self, angles: [Angle], symmetry: Symmetry) -> Bool {
  every listed in @horizontal {
    every image in @symmetry.images(listed) {
      if symmetry.first <= image <= symmetry.last { angles.has(image) }
    }
  }
}

fn Grid.angles_in(self, symmetry: Symmetry) -> List<Angle> {
  claim never panics
  claim terminates
  claim result.first() == symmetry.first and result.last() == symmetry.last and is_rising(result)
  claim @lists_images(result, symmetry)

  if symmetry is :axial { return [0] }

  var inner = @horizontal.flat_map(angle => @symmetry.images(angle))
  spec images = inner
  prove @lists_images(images, :asymmetric)
  inner.retain(angle => symmetry.first < angle < symmetry.last)
  inner.sort()
  inner.dedup()
  prove every image in images {
    if symmetry.first < image < symmetry.last { inner.has(image) }
  }

  spec between = inner
  angles: List<Angle> = [symmetry.first] + inner + [symmetry.last]
  prove every at, angle in between { angles[at + 1] == angle }
  prove angles[0] == symmetry.first and angles[angles.size - 1] == symmetry.last
  prove every image in images {
    if symmetry.first <= image <= symmetry.last { angles.has(image) }
  }

  angles
}
