// Why measuring at each plane's mirror images is enough.
part of change

// This is `moves_at_most`, at just the listed images of the first `count` planes.
spec fn images_move_at_most(
  original: Grid,
  count: Int,
  written: Grid,
  peak: Brightness,
  hundredths: Int,
) -> Bool {
  every at, listed in original.horizontal {
    every angle in original.symmetry.images(listed) {
      if at < count {
        plane_moves_at_most(original, at, written, angle, peak, hundredths)
      }
    }
  }
}

proof fn images_are_enough(original: Grid, written: Grid, peak: Brightness, hundredths: Int) {
  require are_comparable(original, written)
  require images_move_at_most(original, original.horizontal.size, written, peak, hundredths)
  claim moves_at_most(original, written, peak, hundredths)

  prove every at, listed in original.horizontal {
    every angle: Angle {
      if are_alike(original.symmetry, listed, angle) {
        plane_moves_at_most(original, at, written, angle, peak, hundredths)
      }
    }
  } by {
    if original.symmetry is :axial {
      prove plane_moves_at_most(original, at, written, listed, peak, hundredths)
      prove every row, up in original.vertical {
        covers(written.vertical, up)
          and is_near(original.planes[at][row], written.sample(angle, up), peak, hundredths)
      } by {
        (value, seen) = (original.planes[at][row], bilinear.first_plane_at(written, up))
        bilinear.equal_planes_show_the_first(written, listed, up)
        bilinear.equal_planes_show_the_first(written, angle, up)
        equal_fractions_are_as_near(value, seen, written.sample(listed, up), peak, hundredths)
        equal_fractions_are_as_near(value, seen, written.sample(angle, up), peak, hundredths)
      }
    }
  }
}

proof fn equal_fractions_are_as_near(
  value: Brightness,
  seen: Fraction,
  sample: Sample,
  peak: Brightness,
  hundredths: Int,
) {
  require seen.equals(sample)
  claim is_near(value, sample, peak, hundredths)
    == ((seen.top - value.units * seen.bottom).abs() * 10_000
      <= hundredths * peak.units * seen.bottom)

  scaled_fractions_compare_alike(seen, sample, 10_000 * value.units - hundredths * peak.units)
  scaled_fractions_compare_alike(seen, sample, 10_000 * value.units + hundredths * peak.units)
}

proof fn scaled_fractions_compare_alike(seen: Fraction, sample: Sample, limit: Int) {
  require seen.equals(sample)
  claim (limit * seen.bottom <= 10_000 * seen.top)
    == (limit * sample.weight <= 10_000 * sample.weighted)
  claim (limit * seen.bottom >= 10_000 * seen.top)
    == (limit * sample.weight >= 10_000 * sample.weighted)
}
