# iesnorm

Checks type C IES photometric files (LM-63), estimates their total light and beam width, and writes
smaller copies that stay within an error that you choose. Build it with
`stet release -o out/iesnorm`.

## Tidy a file

    $ out/iesnorm tidy examples/downlight.ies --error 1 --floor 0.01 -o small.ies
    examples/downlight.ies
      symmetry             none -> the same in each quadrant
      vertical angles      73 -> 25
      horizontal angles    17 -> 5
      brightness values    1241 -> 125
      peak                 1200.0 cd
      total light          1205.6 lm -> 1204.9 lm
      beam width 0-180     42.6 deg -> 42.7 deg
      beam width 90-270    54.5 deg
      field width 0-180    102.1 deg -> 102.2 deg
      field width 90-270   114.5 deg -> 114.8 deg
      bytes                6735 -> 986

`tidy` unfolds the symmetry that the file implies, folds it again as far as its values allow, and
removes the angles that a renderer's linear interpolation can stand in for.

| Option | Meaning |
|-|-|
| `-e`, `--error PERCENT` | How far each brightness may move, as a percentage of itself. The default is 1. |
| `--floor PERCENT` | Also allows any change up to this percentage of the peak. The default is 0. |
| `--unfold` | Writes the full circle and claims no symmetry, which may make the file larger. |
| `-o`, `--out PATH` | Where to write, in place of standard output. It can't be the original. |

If a file hardly shrinks, try a small floor. Rounding or noise in the dimmest values, such as 7.8
beside 7.9, can be enough to rule out a symmetry. The summary goes to standard error.

## Check files

`check` prints the light, beam and counts of each file that you name, or explains what's wrong.

    $ out/iesnorm check examples/miscounted.ies
    iesnorm: examples/miscounted.ies: the declared counts don't match the data
      It declares 6 vertical x 2 horizontal angles, which need 12 brightness values.
      With the angles that makes 20 numbers, but it has 17.
      The data exactly fits 5 vertical x 2 horizontal angles, so the vertical count may be wrong.

Widths are those of the brightest lobe in each of two vertical cuts. The beam ends at 50% of the
cut's peak, and the field at 10%.

Either command reads standard input for `-`. The exit code is 1 for an invalid file, 2 for a wrong
command line or a file that can't be read, and 3 if `tidy` can't write its output.

## How sure it is

**Proved**
- A file's data is only accepted if its number of values equals its two angle counts multiplied
  together, and every table that the program builds has one value for each pair of angles.
- Each symmetry folds every horizontal angle onto a mirror image in its listed range.
- The allowed change is never more than the chosen percentages give. With no floor, it lets no light
  into a dark direction.

**Checked on every run of `tidy`,** in exact arithmetic, before anything is written
- At every angle that the original lists, and at its mirror images, the result is within the error.
- If the result claims a new symmetry, the original's values match their mirror images, within the
  error.
- The bytes to be written read back as the same header and table.

**Only tested**
- The interpolation that those checks use, which is compared with a separate, plain renderer.
- Reading the text, explaining mismatches, and estimating light and width.
- That no single further angle could be removed. The file isn't always the smallest possible.
- That the original isn't overwritten, and that a crash leaves the old output or the new one.

The tests and examples use made-up lamps, and no manufacturer's files.
