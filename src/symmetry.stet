// A type C file declares its symmetry by the range of horizontal angles that it lists.
import ./units { Angle }

// The strongest comes first.
pub table Symmetry | first: Angle | last: Angle | description: Str {
  axial            | 0            | 0           | "the same all around"
  quadrant         | 0            | 90          | "the same in each quadrant"
  bilateral        | 0            | 180         | "mirrored in the 0-180 plane"
  crosswise        | 90           | 270         | "mirrored in the 90-270 plane"
  asymmetric       | 0            | 360         | "none"
}

pub fn Symmetry.of_range(first: Angle, last: Angle) -> Symmetry? {
  claim if result is some(found) { found.first == first and found.last == last }

  Symmetry.all.first_where(symmetry => symmetry.first == first and symmetry.last == last)
}

// Says whether the symmetry makes the lamp shine alike at two horizontal angles.
pub spec fn are_alike(symmetry: Symmetry, a: Angle, b: Angle) -> Bool {
  match symmetry {
    :axial => true
    :quadrant =>
      a == b or a + b == 180 or a + b == 360 or a + b == 540 or a - b == 180 or b - a == 180
    :bilateral => a == b or a + b == 360
    :crosswise => a == b or a + b == 180 or a + b == 540 or a - b == 360 or b - a == 360
    :asymmetric => a == b
  }
}

// Returns the angle in the listed range that stands for this one.
pub fn Symmetry.fold(self, angle: Angle) -> Angle {
  claim @first <= result <= @last
  claim are_alike(self, angle, result)
  claim if @first <= angle <= @last { result == angle }

  half: Angle = if angle <= 180 { angle } else { 360 - angle }
  match self {
    :axial => 0
    :quadrant => if half <= 90 { half } else { 180 - half }
    :bilateral => half
    :crosswise => if angle < 90 { 180 - angle } else if angle > 270 { 540 - angle } else { angle }
    :asymmetric => angle
  }
}

// Returns the angle and its mirror images, perhaps with repeats. Axial symmetry has endless images,
// so for that it returns just the angle.
pub fn Symmetry.images(self, angle: Angle) -> List<Angle> {
  claim result.has(angle) and result.size <= 4
  claim every image in result { are_alike(self, angle, image) }
  claim if self is not :axial {
    every other: Angle {
      if are_alike(self, angle, other) { result.has(other) }
    }
  }

  listed = @fold(angle)
  match self {
    :axial | :asymmetric => [angle]
    :quadrant => [listed, 180 - listed, 180 + listed, 360 - listed]
    :bilateral => [listed, 360 - listed]
    :crosswise if listed == 180 => [0, 180, 360]
    :crosswise => [listed, if listed < 180 { 180 - listed } else { 540 - listed }]
  }
}

pub proof fn alike_angles_fold_together(symmetry: Symmetry, a: Angle, b: Angle) {
  claim are_alike(symmetry, a, b) == (symmetry.fold(a) == symmetry.fold(b))
}
