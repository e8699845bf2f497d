part of tolerance

// This is `allows`, for a fraction of any size.
pub spec fn admits(tolerance: Tolerance, value: Brightness, seen: Fraction) -> Bool {
  opaque

  allowance = tolerance.allowance(value).units
  (value.units - allowance) * seen.bottom <= seen.top <= (value.units + allowance) * seen.bottom
}

pub proof fn equal_fractions_agree(
  tolerance: Tolerance,
  value: Brightness,
  seen: Fraction,
  sample: Sample,
) {
  require seen.equals(sample)
  claim tolerance.allows(value, sample) == admits(tolerance, value, seen)

  allowance = tolerance.allowance(value).units
  equal_fractions_compare_alike(seen, sample, value.units - allowance)
  equal_fractions_compare_alike(seen, sample, value.units + allowance)
}

proof fn equal_fractions_compare_alike(seen: Fraction, sample: Sample, limit: Int) {
  require seen.equals(sample)
  claim (limit * seen.bottom <= seen.top) == (limit * sample.weight <= sample.weighted)
  claim (limit * seen.bottom >= seen.top) == (limit * sample.weight >= sample.weighted)
}
