// How far a written brightness may be from the original.
import ./bilinear { Fraction }
import ./grid { Sample }
import ./units { Amount, Brightness }

part proofs/tolerance

pub type Percentage = Decimal(4)
pub type Percent = Percentage where 0 <= it <= 100

// `error` is a share of each value, and `floor` is a share of `peak`. The larger applies.
pub data Tolerance { error: Percent, floor: Percent, peak: Brightness }

const units_in_100_percent = 1_000_000

// Rounds down, so that the error is never more than was chosen.
fn share(value: Brightness, percent: Percent) -> Brightness {
  claim 0
    <= value.units * percent.units - result.units * Percentage(100).units
    < Percentage(100).units

  Amount.units(Int(i128(value.units) * percent.units / units_in_100_percent))
}

pub fn Tolerance.allowance(self, original: Brightness) -> Brightness {
  claim result.units * Percentage(100).units
    <= max(original.units * @error.units, @peak.units * @floor.units)
  claim (result.units + 1) * Percentage(100).units
    > max(original.units * @error.units, @peak.units * @floor.units)

  max(share(original, @error), share(@peak, @floor))
}

pub fn Tolerance.allows(self, original: Brightness, sample: Sample) -> Bool {
  claim result
    == ((original.units - @allowance(original).units) * sample.weight <= sample.weighted
      and sample.weighted <= (original.units + @allowance(original).units) * sample.weight)

  // With no floor, a dark direction gets no light at all.
  claim if result and @floor == 0 and original == 0 { sample.weighted == 0 }
  claim never panics

  difference = sample.weighted - i128(original.units) * sample.weight
  difference.abs() <= i128(@allowance(original).units) * sample.weight
}

pub fn Tolerance.halved(self) -> Tolerance {
  Tolerance { ..self, error: @error.div(2, :down), floor: @floor.div(2, :down) }
}

pub spec fn Tolerance.is_at_most(self, limit: Tolerance) -> Bool {
  @error <= limit.error and @floor <= limit.floor and @peak == limit.peak
}

test "the error is a share of each value, and its limit is allowed" {
  tolerance = Tolerance { error: 2.5, floor: 0, peak: 1000 }
  expect tolerance.allows(200, Sample.exactly(each(195, 200, 205)))
  expect not tolerance.allows(200, Sample.exactly(each(194.999999999, 205.000000001)))
  expect not tolerance.allows(0, Sample { weighted: 1, weight: 1000 })
}

test "the floor only matters for dim values" {
  tolerance = Tolerance { error: 2.5, floor: 0.1, peak: 1000 }
  expect tolerance.allowance(0) == 1 and tolerance.allowance(200) == 5
}
