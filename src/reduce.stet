// Chooses the grid to write. The search proposes one, and the proved checks have the last word.
import ./accuracy { is_symmetric, is_within, stays_close, supports }
import ./grid { Grid }
import ./rules
import ./symmetry { Symmetry }
import ./tolerance { Tolerance }
import ./trim { trim }

pub fn reduce(original: Grid, tolerance: Tolerance, unfold: Bool) -> Grid {
  claim stays_close(original, result, tolerance)
  claim is_symmetric(original, result.symmetry, tolerance)
  claim rules.keeps_error(original, result, tolerance) by {
    rules.closeness_keeps_error(original, result, tolerance)
  }

  claim rules.has_symmetry(original, result.symmetry, tolerance) by {
    rules.support_gives_symmetry(original, result.symmetry, tolerance)
  }

  claim if tolerance.floor == 0 { rules.keeps_dark(original, result) } by {
    rules.no_floor_keeps_dark(original, result, tolerance)
  }

  claim if unfold { result.symmetry is :asymmetric }
  claim if result.symmetry is :crosswise { original.symmetry is :crosswise }

  // Every grid gets an answer.
  claim never panics
  claim terminates

  supported = candidates(original.symmetry, unfold)
    .filter(symmetry => supports(original, symmetry, tolerance))

  // Folding uses up some of the error, so the strongest symmetry doesn't always leave the fewest
  // values.
  var proposals = supported.map(symmetry => trim(original, symmetry, tolerance))

  // The last candidate folds nothing away, so its proposal always passes the check below.
  spec last: Symmetry = if unfold { :asymmetric } else { original.symmetry }
  proof accuracy.unfolding_is_exact(original, last, tolerance)
  prove any grid in proposals { stays_close(original, grid, tolerance) }
  prove every grid in proposals { supported.has(grid.symmetry) }
  proposals.sort_by(grid => grid.value_count())

  // A fold may have to interpolate the plane at the end of its range. Rounding that can exceed the
  // error, even though the values support the symmetry.
  proposals.first_where(grid => is_within(original, grid, tolerance))
    else panic("the last candidate is always within the error")
}

// The strongest comes first, and so wins a tie. The 2002 edition dropped the range from 90 to 270,
// so it's only offered to a file that already has it.
fn candidates(declared: Symmetry, unfold: Bool) -> List<Symmetry> {
  claim if unfold { result == [:asymmetric] } else { result.has(declared) }
  claim if result.has(:crosswise) { declared is :crosswise }

  if unfold { return [:asymmetric] }
  stronger = Symmetry.all[..Int(declared)].filter(symmetry => symmetry is not :crosswise)
  stronger + [declared]
}
