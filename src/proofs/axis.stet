part of axis

pub proof fn rises_throughout(angles: [Angle]) {
  claim if is_rising(angles) {
    every j in 0..angles.size {
      every i in 0..j { angles[i] < angles[j] }
    }
  }
}

// An axis has at most one angle for each millionth of a degree, so no list made from it overflows.
pub proof fn is_short(angles: [Angle]) {
  require is_rising(angles)
  claim angles.size <= 360_000_001
}
