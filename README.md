# iesnorm

An IES file is a text file (LM-63) in which a manufacturer lists how brightly a lamp shines in each
direction, so that a renderer can light a scene with it. Many list far more angles than they need.
iesnorm checks such files, estimates their total light and beam width, and writes smaller copies
that stay within an error that you choose. It reads the common type C, and refuses types A and B.

Build it with `stet release -o out/iesnorm`, and run the examples from this folder.

## Tidy a file

    $ out/iesnorm tidy examples/downlight.ies --error 1 --floor 0.01 -o out/small.ies
    examples/downlight.ies
      symmetry             none -> the same in each quadrant
      vertical angles      73 -> 25
      horizontal angles    17 -> 5
      brightness values    1241 -> 125
      peak                 1200.0 cd
      peak direction       0 horizontal, 0 vertical
      total light          1205.6 lm -> 1204.9 lm
      beam width 0-180     42.6 deg -> 42.7 deg
      beam width 90-270    54.5 deg
      beam width at peak   42.6 deg -> 42.7 deg
      field width 0-180    102.1 deg -> 102.2 deg
      field width 90-270   114.5 deg -> 114.8 deg
      field width at peak  102.1 deg -> 102.2 deg
      bytes                6735 -> 986

`tidy` unfolds the symmetry that the file implies, folds it again as far as its values allow, and
removes the angles that a renderer's linear interpolation can stand in for. Its summary goes to
standard error. Each width is measured in one vertical cut through the lamp. The beam ends at 50% of
that cut's peak, and the field at 10%.

| Option | Meaning |
|-|-|
| `-e`, `--error PERCENT` | Each brightness may move by this percentage of itself. The default is 1. |
| `--floor PERCENT` | Any change up to this percentage of the peak is allowed too. The default is 0. |
| `--unfold` | The file lists the full circle and claims no symmetry, which may make it larger. |
| `--keep-light` | The total light stays within 0.1% of the original's, which may make the file much larger. |
| `-o`, `--out PATH` | The file is written here, in place of standard output. |

If a file hardly shrinks, try a small floor, since noise in the dimmest values can rule out a
symmetry. Then read the summary: a floor can change the total light greatly, and the error puts no
limit on the widths. A file with nothing to trim may even grow.

## Check files

`check` prints the light and beam of each file that you name, or explains what's wrong with it.

    $ out/iesnorm check examples/miscounted.ies
    iesnorm: examples/miscounted.ies: the declared counts don't match the data
      It declares 6 vertical x 2 horizontal angles, which need 12 brightness values.
      With the angles that makes 20 numbers, but it has 17.
      The data exactly fits 5 vertical x 2 horizontal angles, so the vertical count may be wrong.

`check` and `tidy` read standard input for `-`. They exit with 1 for an invalid file, 2 for a wrong
command line, a file that can't be read or an output that may be an original, and 3 if `tidy` can't
write its output.

## Tidy a library

    $ out/iesnorm library examples out/small 2> out/problems.txt
    file,status,bytes before,bytes after,lumens before,lumens after,beam before,beam after,worst change
    downlight.ies,written,6735,2677,1205.6,1205.2,42.6,42.7,1.00
    miscounted.ies,invalid,,,,,,,

`library SOURCE DEST` tidies every `.ies` file below SOURCE to the same path in DEST. If a lamp
names a *tilt file*, which says how its light varies as it's tilted, that's copied beside it. The
command takes all of `tidy`'s options but `--out`, and `--dry-run` reports without changing anything.

The CSV goes to standard output, and the explanations and totals to standard error. Its beam is the
beam width at peak. Its worst change is the most that any brightness moved, at the angles that the
original lists or implies, as a percentage of its peak, rounded up.

| Status | Meaning | Exit code |
|-|-|-|
| `written` | The lamp or its tilt file was missing from DEST, or differed, when the run began. | 0 |
| `planned` | It needs to be written, but this is a dry run. | 0 |
| `current` | The lamp and its tilt file were already right. | 0 |
| `invalid` | `check` would refuse it. | 1 |
| `no-tilt` | Its tilt file isn't a readable file beside it, or has a name that isn't allowed. | 1 |
| `unreadable` | The lamp or folder can't be read, or is a link. | 2 |
| `unwritable` | It or its tilt file can't be written, a link is in the way, or the file in its place may be an original. | 3 |

A lamp that fails keeps any older copy. The run carries on, and exits with the highest code. If
SOURCE can't be read, or the two folders overlap, it exits with 2 before writing anything.

## What may be replaced

A lamp only replaces a file that's empty or in the *tidy form*, which is exactly what the program
would write for that file's lamp, with nothing trimmed or folded. So you can rerun with other
settings. Any other file, or one that can't be read, may be an original, and stays until you remove
it. An original can still be lost in these ways:

- It happens to be in the tidy form. `tidy` won't write to the file that it read, but swapped
  folders, a wrong `--out` or a pipeline that changes its bytes will replace it.
- You redirect output to it. With `>`, the shell empties it before the program starts.
- It's a tilt file in DEST, and a lamp that may be saved there has a different one of that name.
- It's put in place during a run, or a folder is moved, after the program has looked there.

## What's proved, and what's only tested

The proofs are about a file's numbers as the program reads them, with brightness rounded to 9
places. They promise nothing between the original's angles, for a renderer that doesn't interpolate
linearly, or about time and memory. These things are proved:

- Once its header is read, a file is accepted just when it has valid lists of angles of the declared
  sizes, and one valid brightness for each pair. No contents make the reader panic.
- At every angle that the original lists or implies, the written brightness is within your error,
  or your floor if that allows more. A symmetry is only claimed if the values match that closely.
- If any value is above 0, the peak direction has the largest one, and both widths at the peak are
  measured from there.
- `check` and a dry run change no file. `tidy` looks before it writes, and stops if it finds its
  input. Neither `--out` nor `library` puts a lamp in place of a file until it has found that file
  empty or tidy.
- `library` saves nothing until its search for an overlap has found none. It writes each lamp as
  `tidy` would, only once its tilt file is in place, and gets its worst change right.

Some of those proofs rest on checks that run for every lamp. Each smaller table is compared with the
original, and it's proved that one passes. The bytes must read back as the same lamp, and with
`--keep-light` the total light must be within 0.1%. If no result passes those two checks, the program
panics instead of writing, and only tests say that this never happens.

These things are only tested, with made-up lamps and no manufacturer's files:

- Options and numbers are read correctly, the right ranges of angles are allowed, and keywords, tilt
  data and lamp figures come through as they were spelled.
- The total light and the widths agree with lamps worked by hand, and with a separate, plain renderer.
- The best symmetry is chosen, and no single further angle could go, unless the search stops at its
  limit of 50 rounds. The file isn't always the smallest possible.
- Bytes and options reach the proved code unchanged, and its results reach the output. The reports
  and statuses are right, wrong counts are explained, and `library` finds every lamp.
- An input under another name, a tidy file, a standard stream and an overlap are recognized, and
  SOURCE stays unchanged. No test makes a mount.
- A kill, a power cut, a failing disk or a second run leaves each saved lamp whole.

## Limits

- A file that's cut inside its last number is accepted.
- The explanation of a mismatch is a guess, and can be wrong.
- Vertical angles that start just above 0 halve a downlight's width, since the gap is dark.
- `tidy` doesn't copy a tilt file, and no command checks that a tilt table's numbers make sense.
- A lamp that's removed from SOURCE stays in DEST, with no row.
- A spreadsheet may take a name such as `=1+1.ies` in the CSV for a formula.

NOTES.md has the finer rules.
