# iesnorm

Checks type C IES photometric files (LM-63), estimates their total light and beam width, and writes
smaller copies that stay within an error that you choose. Build it with
`stet release -o out/iesnorm`.

## Tidy a file

    $ out/iesnorm tidy examples/downlight.ies --error 1 --floor 0.01 -o small.ies
    examples/downlight.ies
      symmetry             none -> the same in each quadrant
      vertical angles      73 -> 25
      horizontal angles    17 -> 5
      brightness values    1241 -> 125
      peak                 1200.0 cd
      peak direction       0 horizontal, 0 vertical
      total light          1205.6 lm -> 1204.9 lm
      beam width 0-180     42.6 deg -> 42.7 deg
      beam width 90-270    54.5 deg
      beam width at peak   42.6 deg -> 42.7 deg
      field width 0-180    102.1 deg -> 102.2 deg
      field width 90-270   114.5 deg -> 114.8 deg
      field width at peak  102.1 deg -> 102.2 deg
      bytes                6735 -> 986

`tidy` unfolds the symmetry that the file implies, folds it again as far as its values allow, and
removes the angles that a renderer's linear interpolation can stand in for.

| Option | Meaning |
|-|-|
| `-e`, `--error PERCENT` | How far each brightness may move, as a percentage of itself. The default is 1. |
| `--floor PERCENT` | Also allows any change up to this percentage of the peak. The default is 0. |
| `--unfold` | Writes the full circle and claims no symmetry, which may make the file larger. |
| `--keep-light` | Keeps the total light within 0.1% of the original's, which may make the file larger. |
| `-o`, `--out PATH` | Where to write, in place of standard output. It can't be the original, or a file that may be one. |

The error is measured from values rounded to 9 decimal places, so 6.1e-17 reads as 0, even with
`--error 0`. Every command refuses a file whose multiplier is above 1,000,000 as invalid, so a value
that's rounded to 0 was at most 0.0005 cd.

If a file hardly shrinks, try a small floor. Rounding or noise in the dimmest values, such as 7.8
beside 7.9, can be enough to rule out a symmetry. The summary goes to standard error.

A file with nothing to trim may grow, since it's always written in the tidy form, and never copied.
Line ends become CR LF, exponents in angles and values are written out, and a full circle that left
out 360 gains that plane.

With `--keep-light`, a trimmed lamp whose total light is more than 0.1% off has every value
multiplied by the one factor that restores it. The results are rounded to four significant digits,
and nine places at most, and the multiplier stays as it was. Your error and floor still hold: if the
factor would take a value past them, the lamp is trimmed less, which takes longer.

## Check files

`check` prints the light, beam and counts of each file that you name, or explains what's wrong.

    $ out/iesnorm check examples/miscounted.ies
    iesnorm: examples/miscounted.ies: the declared counts don't match the data
      It declares 6 vertical x 2 horizontal angles, which need 12 brightness values.
      With the angles that makes 20 numbers, but it has 17.
      The data exactly fits 5 vertical x 2 horizontal angles, so the vertical count may be wrong.

Horizontal angles may be 0 alone, or run from 0 to 90, 0 to 180, 90 to 270 or 0 to 360. A circle
that leaves out 360 must reach at least 240, as `0 120 240` does. Every command refuses angles that
end above 180 and below 240 as invalid.

The peak direction is the pair of listed angles that has the largest value. A tie goes to the lowest
horizontal angle, and then to the lowest vertical one.

The 0-180 and 90-270 widths are those of the brightest lobe in each of those vertical cuts. The
widths at the peak are those of the peak's own lobe, in the cut made of its plane and the opposite
one, which may come from symmetry or interpolation. The beam ends at 50% of the cut's peak, and the
field at 10%. A cut with no light is `dark`, and so is the direction if every value is 0.

`check` and `tidy` read standard input for `-`. They exit with 1 for an invalid file, 2 for a wrong
command line, a file that can't be read or an output that may be an original, and 3 if `tidy` can't
write its output. If `check` can't print its report the code is 101, and a closed pipe ends either
command with 141.

## Tidy a library

    $ out/iesnorm library lib small
    file,status,bytes before,bytes after,lumens before,lumens after,beam before,beam after,worst change
    acme/down/Spot.IES,written,220,110,313.4,312.9,15.0,15.0,0.34
    acme/wall.ies,current,160,134,2151.3,2149.7,44.0,44.0,0.25
    1 written, 0 planned, 1 current, 0 invalid, 0 no-tilt, 0 unreadable, 0 unwritable; 380 bytes before, 244 after

`library SOURCE DEST` tidies every `.ies` file below SOURCE to the same path in DEST, and copies each
one's tilt file beside it. It passes over lamps and folders whose names begin with a dot. It takes
`tidy`'s `--error`, `--floor`, `--unfold` and `--keep-light`, and `--dry-run` reports without
changing anything.

The CSV goes to standard output, and the explanations and totals to standard error. Lumens are the
total light, and beam is the beam width at peak. `worst change` is the most that any brightness
moved, at the angles that the original lists or implies, as a percentage of its peak, rounded up.

| Status | Meaning | Exit code |
|-|-|-|
| `written` | The lamp or its tilt file was missing from DEST, or differed, when the run began. | 0 |
| `planned` | The same, in a dry run. | 0 |
| `current` | Both were already right. | 0 |
| `invalid` | `check` would refuse it. | 1 |
| `no-tilt` | Its tilt file isn't a readable file beside it, or the name holds `/` or `\`, or ends in `.ies`. | 1 |
| `unreadable` | The lamp or folder can't be read, or is a link. | 2 |
| `unwritable` | It or its tilt file can't be written, a link in DEST is in the way, or the file in its place may be an original. | 3 |

A lamp that fails keeps any older copy. The run carries on, and exits with the highest code. If
SOURCE can't be read, or the two folders overlap, it exits with 2 before writing anything.

Nothing is read or written through a link below either folder. A link in SOURCE is only asked
whether it leads to a folder. A run that's killed may leave a hidden draft in DEST, which goes when
that file is next saved.

## What may be replaced

A lamp only replaces a file that's empty or in the *tidy form*: a valid lamp whose bytes are exactly
what the program would write for it, with nothing trimmed or folded. Every lamp that the program
writes is in that form, so you can rerun with other settings.

Any other file may be an original, so it stays, as does one that can't be read. You must remove it
to have it replaced. `tidy --out` exits with 2, wherever its input came from. `library` gives the
lamp an `unwritable` row, in a dry run too, and saves no tilt file for it.

These can still replace or damage an original:
- **It happens to be in the tidy form.** `tidy` won't write to the file that it read, but swapped
  folders, a wrong `--out` or `tidy a | tidy - -o a` will replace it.
- **You redirect output to it.** The rule doesn't apply to standard output, and in `tidy a > a` the
  shell empties the file before the program starts.
- **It's a tilt file in DEST,** and a lamp that may be saved there has a different one of that name.
- **It's put in place during a run,** after the program has looked there.

## How sure it is

The proofs are about files as this program reads them. Turning their text into numbers, and reading
your options, are only tested. Between listed angles, brightness means the exact linear
interpolation of the four values around a direction, as src/bilinear.stet defines it. Nothing is
promised between the original's angles, or for a renderer that interpolates in another way.

**Proved of whatever `tidy` writes**
- At every angle that the original lists or its symmetry implies, the brightness is within the error
  that you chose, or within the floor if that allows more. This puts no limit on the widths, which
  can jump, and a floor can change the total light greatly. The summary shows both.
- The result claims a symmetry only if the original's values match their mirror images, within that
  error.
- With no floor, a direction that's listed or implied as 0 stays at 0.
- It's in the tidy form.
- The vertical range is the original's, and with `--unfold` the result is a full circle.
- The factor of `--keep-light` is never applied without that option. With it, the file is the same
  as without it if the trimmed lamp's light is already within 0.1%.

**Proved about your original**
- `check` changes no file.
- `tidy` looks before it writes, and won't write to the file that it read, by `--out` or by standard
  output. It can't know if files are moved after it looks.
- If the input is piped, `tidy` won't change a file that holds exactly the bytes that came in.
- `--out` only replaces an ordinary file after reading it, and finding it empty or tidy. Telling
  such a file from a name for a standard stream, like /dev/stdout, is only tested.
- `library` only saves a lamp or its tilt file, or gives it a row with figures, after finding that
  the lamp's place in DEST is vacant, or holds an empty or tidy file.

**Proved of `library`**
- A lamp's bytes are those that `tidy` writes for the same lamp and settings, so the rules above
  about the result hold for it too. The only other file that's saved is its tilt file.
- A lamp that names a tilt file is only saved once an exact copy of that file is beside it in DEST.
  A `written` or `current` row means that both were saved, or found there.
- No brightness that the original lists or implies moves by more than the row's worst change, and
  0.01 less would understate it. That's measured from the values as they're read, to 9 places.
- A dry run saves no file and makes no folder.
- DEST is the only folder that's opened for writing. Nothing is saved, and no CSV is printed, until
  the search for an overlap has found none. That the search is right is only tested.

**Also proved**
- Once the header is read, a file is accepted just when it has valid lists of angles of the declared
  sizes, and one valid brightness for each pair. The table holds those numbers in their order, and
  adds nothing but the plane at 360 that closes a circle. No contents make the reader panic.
- No circle is closed across a gap of more than 120 degrees.
- The program never works with a multiplier above 1,000,000. That it takes the multiplier from your
  file correctly, and so refuses a file with a larger one, is only tested.
- The search for a smaller table ends with an answer for every table, and never panics. The
  further tries of `--keep-light` are only proved to end.
- If any value is above 0, the peak direction has the lamp's largest value, with ties settled as
  above, and both widths at the peak exist and are measured from that direction. If every value is
  0, none of the three exists.
- Multiplying all of a lamp's values by one positive number leaves its widths exactly the same, as
  long as nothing is rounded. `--keep-light` does round, so it can change them.
- Measuring a width never panics.

The proofs don't cover running out of memory, or how long a run takes.

**Checked for every lamp that's tidied,** before it's written
- The bytes to be written read back as the same header and table, or else it panics. The proofs
  about the written file rely on that check, and only tests say that it always passes.
- Each proposed table is compared with the original. A fold can miss by a rounding, and then the
  next smallest is used. It's proved that one of them passes.
- With `--keep-light`, the final table's total light is within 0.1% of the original's, as `check`
  works them out, and it still keeps the error and has a symmetry that the values support. It's
  proved that nothing is written without passing that check. If even the untrimmed lamp failed it,
  the program would panic, and only tests say that it never does.

**Only tested**
- Splitting the text into a header and words, and turning each word into a number. So it's only
  tested that keywords, tilt data and lamp figures come through as they were spelled.
- That a multiplier up to the limit is accepted.
- Reading the options and passing them on to `library`, including `--dry-run`.
- Explaining mismatches, and which ranges of horizontal angles are valid.
- That `tidy` passes bytes unchanged from your file to the proved code, and from that to its output.
- That trimming keeps the original's own values, and doesn't round or average them.
- That the total light and the widths are right. They're compared with lamps worked by hand, and
  with a separate, plain renderer.
- The factor of `--keep-light`, its rounding, and how much less a lamp is trimmed when it must be.
- That the report puts each figure in its row, and says `dark` just where there is none.
- That the best symmetry is chosen, and no single further angle could be removed, unless the search
  stops at its limit of 50 rounds. The file isn't always the smallest possible.
- That a round of the search takes little more than linear time.
- That the original is recognized under another name or behind standard input, and that a crash
  leaves the old output or the new one.
- That no other file is taken for an empty or tidy one, and that those really are replaced.
- For `library`: finding the lamps, the rules for tilt files' names and for links, choosing each
  status, and the text of the CSV and the totals. Also that a kill, a power cut, a failing disk or a
  second run leaves each lamp whole, with its tilt file.
- That SOURCE stays unchanged, and that an overlap is found through links, `..` and letter case.
  Folders are compared by identity, which should cover mounts too, but no test makes one. It can't
  know that folders were moved after it looked, and doesn't check where you redirect its report.

The tests and examples use made-up lamps, and no manufacturer's files.
