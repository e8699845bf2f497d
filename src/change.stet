// Measures how far tidying moved a lamp's brightness.
import ./axis { covers, have_same_ends }
import ./bilinear { Fraction }
import ./grid { Grid, Sample }
import ./rules
import ./symmetry { are_alike }
import ./units { Angle, Brightness }

part proofs/change

// A percentage of the original's peak.
pub type Change = Decimal(2)

const hundredths_in_100_percent = 10_000

// Nothing that the original lists or implies moves by more, and a hundredth less wouldn't do. A
// dark lamp has to stay dark.
pub spec fn is_worst(change: Change, original: Grid, written: Grid) -> Bool {
  peak = original.peak()
  if peak == 0 { return change == 0 and rules.keeps_dark(original, written) }

  moves_at_most(original, written, peak, change.units)
    and (change == 0 or not moves_at_most(original, written, peak, change.units - 1))
}

spec fn moves_at_most(original: Grid, written: Grid, peak: Brightness, hundredths: Int) -> Bool {
  every at, listed in original.horizontal {
    every angle: Angle {
      if are_alike(original.symmetry, listed, angle) {
        plane_moves_at_most(original, at, written, angle, peak, hundredths)
      }
    }
  }
}

spec fn plane_moves_at_most(
  original: Grid,
  at: Int,
  written: Grid,
  angle: Angle,
  peak: Brightness,
  hundredths: Int,
) -> Bool {
  0 <= at < original.planes.size and every row, up in original.vertical {
    covers(written.vertical, up)
      and is_near(original.planes[at][row], written.sample(angle, up), peak, hundredths)
  }
}

// The two differ by no more than this many hundredths of a percent of the peak.
spec fn is_near(value: Brightness, sample: Sample, peak: Brightness, hundredths: Int) -> Bool {
  opaque

  (sample.weighted - value.units * sample.weight).abs() * 100 * 100
    <= hundredths * peak.units * sample.weight
}

// A round lamp is measured at one horizontal angle, so what's written has to be round too.
pub spec fn are_comparable(original: Grid, written: Grid) -> Bool {
  have_same_ends(original.vertical, written.vertical)
    and (original.peak() > 0 or rules.keeps_dark(original, written))
    and if original.symmetry is :axial {
      every plane in written.planes { plane == written.planes[0] }
    }
}

pub fn worst(original: Grid, written: Grid) -> Change {
  proved require are_comparable(original, written)
  claim is_worst(result, original, written)

  peak = original.peak()
  if peak == 0 { return 0 }

  var largest = 0
  for at, listed in original.horizontal {
    invariant every limit: Int {
      if limit >= largest { images_move_at_most(original, at, written, peak, limit) }
    }

    spec earlier = largest
    angles = original.symmetry.images(listed)
    for count, angle in angles {
      invariant largest == 0 or not moves_at_most(original, written, peak, largest - 1)
      invariant largest >= earlier and every limit: Int {
        every done in angles[..count] {
          if limit >= largest {
            plane_moves_at_most(original, at, written, done, peak, limit)
          }
        }
      }

      largest = max(largest, worst_in_plane(original, at, written, angle, peak))
    }
  }

  proof images_are_enough(original, written, peak, largest)
  Change.units(largest)
}

fn worst_in_plane(original: Grid, at: Size, written: Grid, angle: Angle, peak: Brightness) -> Int {
  require at < original.planes.size and peak > 0
  proved require have_same_ends(original.vertical, written.vertical)
  claim every limit: Int {
    (result <= limit)
      == (limit >= 0 and plane_moves_at_most(original, at, written, angle, peak, limit))
  }

  var largest = 0
  for row, up in original.vertical {
    sample = written.sample(angle, up)
    largest = max(largest, hundredths_apart(original.planes[at][row], sample, peak))
  }

  largest
}

fn hundredths_apart(value: Brightness, sample: Sample, peak: Brightness) -> Int {
  require peak > 0
  claim every limit: Int { (result <= limit) == is_near(value, sample, peak, limit) }

  difference = (sample.weighted - i128(value.units) * sample.weight).abs()
  whole = i128(peak.units) * sample.weight
  Int(difference.mul_div(hundredths_in_100_percent, whole, :ceiling) else panic("the share fits"))
}
