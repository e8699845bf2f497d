// Grids and fixtures for the tests of several modules.
import random
import ./grid { Grid }
import ./ies { Fixture }
import ./symmetry { Symmetry }
import ./units { Amount, Angle, Brightness, Degrees }

// Gives the grid a plain header.
pub fn fixture_of(grid: Grid, multiplier: Int = 1) -> Fixture {
  Fixture { ..ies.read("TILT=NONE\n1 -1 {multiplier} 2 1 1 2 0 0 0 1 1 9 0 90 0 5 0"), grid }
}

// The grid has uneven angles. Its values may follow a symmetry that it doesn't declare, may be
// noisy, and may be dark above some angle.
pub fn random_grid(seed: Int) -> Grid {
  var rng = random.new(seed)
  declared = Symmetry.all[rng.below(5)]
  hidden = Symmetry.all[rng.below(5)]
  noise = [1, 1_000_000_000, 10_000_000_000, 300_000_000_000][rng.below(4)]
  cutoff = Degrees.units(rng.below(250_000_000))

  vertical = random_axis(edit rng, 0, if rng.chance(0.5) { 90 } else { 180 })
  horizontal = random_axis(edit rng, declared.first, declared.last)
  planes = horizontal.map(around => vertical.map(up => {
    smooth = 200_000_000_000 - 1000 * up.units + hidden.fold(around).units * (up.units / 100_000)
    value: Brightness = if up > cutoff { 0 } else { Amount.units(smooth + rng.below(noise)) }
    value
  }))

  Grid(vertical, horizontal, planes)
}

// The values are a few of the smallest units, so that they often tie and rounding matters. The
// vertical range is any, and the lamp may be dark.
pub fn coarse_grid(seed: Int) -> Grid {
  var rng = random.new(seed)
  declared = Symmetry.all[rng.below(5)]
  levels = [2, 4, 11, 21][rng.below(4)]
  lowest: List<Angle> = [0, 0, 10, 90]
  highest: List<Angle> = [100, 180]

  vertical = sparse_axis(edit rng, lowest[rng.below(4)], highest[rng.below(2)])
  horizontal = sparse_axis(edit rng, declared.first, declared.last)
  planes = horizontal.map(_ => vertical.map(_ => {
    value: Brightness = Amount.units(rng.below(levels))
    value
  }))

  Grid(vertical, horizontal, planes)
}

fn sparse_axis(edit rng: random.Rng, first: Angle, last: Angle) -> List<Angle> {
  random_axis(edit rng, first, last)
    .filter(angle => angle == first or angle == last or rng.chance(0.4))
}

fn random_axis(edit rng: random.Rng, first: Angle, last: Angle) -> List<Angle> {
  step = [15_000_000, 22_500_000, 33_333_333][rng.below(3)]
  share = [0.3, 0.7, 1.0][rng.below(3)]
  var angles = List<Angle>()
  for millionths in first.units..last.units by step {
    if angles.is_empty() or rng.chance(share) { angles.push(Degrees.units(millionths)) }
  }

  angles + [last]
}
