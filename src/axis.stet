// An axis is a rising list of angles, and renderers interpolate linearly between them.
import ./units { Angle }

part proofs/axis

pub spec fn is_rising(angles: [Angle]) -> Bool {
  every i in 1..angles.size { angles[i - 1] < angles[i] }
}

pub spec fn covers(angles: [Angle], angle: Angle) -> Bool {
  angles.size > 0 and angles[0] <= angle <= angles[angles.size - 1]
}

pub fn have_same_ends(a: [Angle], b: [Angle]) -> Bool {
  a.first() == b.first() and a.last() == b.last()
}

// A distance along an axis, in millionths of a degree.
pub type Weight = Int where 0 <= it <= 360_000_000

// A weighted mean of two positions on an axis.
pub data Blend { low: Size, high: Size, low_weight: Weight, high_weight: Weight }
  where low_weight + high_weight > 0

pub fn Blend.exactly(at: Size) -> Blend {
  Blend { low: at, high: at, low_weight: 1, high_weight: 0 }
}

// The nearer of the two positions weighs more.
pub fn Blend.between(angles: [Angle], low: Size, high: Size, angle: Angle) -> Blend {
  require low < high < angles.size
  require angles[low] <= angle <= angles[high] and angles[low] < angles[high]

  Blend {
    low,
    high,
    low_weight: (angles[high] - angle).units,
    high_weight: (angle - angles[low]).units,
  }
}

pub fn Blend.total_weight(self) -> Int { @low_weight + @high_weight }

// The stretch of an axis between two positions, which may be the same one.
pub data Span { low: Size, high: Size }

pub spec fn Span.holds(self, angles: [Angle], angle: Angle) -> Bool {
  @low <= @high < angles.size and angles[@low] <= angle <= angles[@high]
}

// The span holds the angle, and skips no listed one.
pub spec fn Span.brackets(self, angles: [Angle], angle: Angle) -> Bool {
  @holds(angles, angle) and @high <= @low + 1
}

// The blend reads the span at this angle, either from one of its ends or by weighing the two.
pub spec fn Blend.reads(self, span: Span, angles: [Angle], angle: Angle) -> Bool {
  if not span.holds(angles, angle) { return false }
  if @low == @high {
    return (@low == span.low or @low == span.high)
      and angles[@low] == angle
      and @low_weight == 1
      and @high_weight == 0
  }

  @low == span.low
    and @high == span.high
    and @low_weight == angles[@high].units - angle.units
    and @high_weight == angle.units - angles[@low].units
}

pub fn Span.blend(self, angles: [Angle], angle: Angle) -> Blend {
  claim if @holds(angles, angle) { result.reads(self, angles, angle) }

  if @low == @high { Blend.exactly(@low) } else { Blend.between(angles, @low, @high, angle) }
}

// Finds the angle itself, or else its two neighbors.
pub fn locate(angles: [Angle], angle: Angle) -> Blend {
  require angles.size > 0 and angles[0] <= angle <= angles[angles.size - 1]
  claim never panics
  claim result.low <= result.high <= result.low + 1 and result.high < angles.size
  claim angles[result.low] <= angle <= angles[result.high]

  // Blending the neighbors' own angles gives this angle, which is what makes the blend linear.
  claim angles[result.low].units * result.low_weight
      + angles[result.high].units * result.high_weight
    == angle.units * (result.low_weight + result.high_weight)

  claim every span: Span {
    if is_rising(angles) and span.brackets(angles, angle) { result.reads(span, angles, angle) }
  }

  claim every at, listed in angles {
    if is_rising(angles) and listed == angle { result == Blend.exactly(at) }
  }

  proof rises_throughout(angles)
  high = angles.partition_point(listed => listed < angle)
  if angles[high] == angle {
    Blend.exactly(high)
  } else {
    Blend.between(angles, high - 1, high, angle)
  }
}

expect locate([0], 0) == Blend.exactly(0)
expect locate([0, 10, 90], 90) == Blend.exactly(2)

expect locate([0, 10, 90], 30)
  == Blend { low: 1, high: 2, low_weight: 60_000_000, high_weight: 20_000_000 }
