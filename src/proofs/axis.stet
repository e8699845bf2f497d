part of axis

pub proof fn rises_throughout(angles: [Angle]) {
  claim if is_rising(angles) {
    every j in 0..angles.size {
      every i in 0..j { angles[i] < angles[j] }
    }
  }
}
