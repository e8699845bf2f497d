# Notes

## Rules that must always hold
1. A file is only accepted, or written, if its number of brightness values equals its two angle
   counts multiplied together, and its multiplier is at most 1,000,000.
2. No circle is closed across a gap of more than 120 degrees.
3. At every angle that my original lists or implies, the written file is within the error that I
   chose, and within the worst change that `library` reports. Both are measured from my values
   rounded to 9 places. So unless I set a floor, a direction that was dark stays dark.
4. The written file claims a symmetry only if my original's values match their mirror images,
   within that error.
5. With `--keep-light`, the written file's total light is within 0.1% of my original's, as `check`
   works them out before it rounds them. Without it, no value is scaled.
6. My keywords, tilt data and lamp figures come through unchanged.
7. My original is never overwritten, and `--out` and `library` never put a lamp in place of a file
   that they found to be neither empty nor in the tidy form.
8. Every lamp that's written is in the tidy form, so I can rerun with other settings, and a run that
   fails never leaves half a file.
9. Every lamp that `library` writes is just what `tidy` would write, and has its tilt file beside
   it, even if the run is cut short.
10. `library` changes nothing in SOURCE, and writes no file outside DEST.
11. If any value is above 0, the direction that's reported has the lamp's largest value, and neither
    width at the peak is "dark".

## Other rules

### Reading
- Angles are read to 6 decimal places, and values and the multiplier to 9. Values go up to about
  9.2 billion. A number with further digits is rounded, and then keeps about 16 significant ones at
  most.
- The multiplier's limit applies before it's rounded, so 1000000.0000000001 is refused. Any word
  beyond about 1e308, even the multiplier, is refused as not being a number.
- Vertical angles may span any range within 0 to 180, but there must be two or more. The lamp is
  dark outside that range.
- Horizontal angles may be 0 alone, or run from 0 to 90, 0 to 180, 90 to 270 or 0 to 360, with gaps
  of any width. A circle that reaches 240 may leave out 360. Its plane at 0 is then repeated there,
  in the report's counts and in what's written.
- Repeated or falling angles, negative values and text after the values are refused. Wrong counts
  are never repaired.

### Measuring
- Reported candelas and lumens include the multiplier, but no ballast or tilt factor.
- The peak direction is a pair of listed angles. A tie goes to the lowest horizontal angle, and then
  to the lowest vertical one.
- The 0-180 and 90-270 widths are those of each cut's brightest lobe. Of equally bright lobes, the
  first is measured, going up the plane at 0 or 90, and down the opposite one.
- The widths at the peak are those of the peak's own lobe, in the cut made of its plane and the
  opposite one, which may come from symmetry or interpolation.
- A value that's exactly at a width's edge is inside the lobe.
- A cut with no light has the width `dark`, in the CSV too. If every value is 0, the direction is
  `dark` as well.
- A file's planes at 0 and 360 may differ. The peak can then be at 360, and the plane opposite 180
  is the one at 0.

### Tidying
- Of the symmetries that the values support, the one that leaves the fewest values is written. The
  range from 90 to 270 is only used if the original has it, since the 2002 edition dropped it.
- Without `--keep-light`, written values are the original's own, never averages. The exception is a
  plane at the end of a symmetry's range that wasn't measured, which is interpolated and rounded. If
  that rounding would exceed the error, the symmetry isn't used.
- In the tidy form, lines end with CR LF, numbers wrap at 120 columns, and exponents in angles and
  values are written out. A byte order mark and blanks at the ends of lines are dropped.

### Standard streams
- If the input is piped, a copy of it counts as the original, unless tidying changes nothing. The
  same goes for a file on standard input that has been partly read, or is open for writing too. An
  `--out` that's the input, or such a copy, is refused without the advice to remove it.
- Writing to standard output, or to an `--out` that's a name for standard output or error, such as
  /dev/stdout, replaces nothing, so it needn't lead to a tidy file.
- If its report can't be printed, `check` exits with 101, and `library` stops there with 3. A closed
  pipe ends `check` or `tidy` with 141.

### `--keep-light`
- A trimmed lamp is only scaled if its total light is more than 0.1% off. Every value is then
  multiplied by the one factor that restores it, and rounded to four significant digits, and nine
  places at most. The multiplier stays as it was.
- A lamp is trimmed again for as long as scaling it would exceed the chosen error and floor, still
  miss the light, or need a value above about 9.2 billion. That includes a lamp that trimming left
  dark. Each try halves the floor, or the error once the floor is 0. If even 0 won't do, it isn't
  trimmed.
- The factor is a float, so a product that's short of a half by a trillionth of itself or less counts
  as a half, and goes up.
- If a lamp from 90 to 270 has no plane at 180, and has to be unfolded without trimming, its plane
  at 0 repeats the last one before 360, and its plane at 360 repeats the first one after 0. Rounding
  an interpolated plane could lose the light of a lamp whose values are below about 0.000001.

### `library`
- Lamps and folders whose names begin with a dot are passed over.
- Nothing is read or written through a link below either folder. A link in SOURCE gets a row if it's
  named like a lamp, or leads to a folder.
- A pipe or a device that's named like a lamp is `unreadable`, and a real folder with such a name is
  entered.
- SOURCE and DEST may themselves be links. If it can't be told whether they overlap, as for
  `missing/../out` or `missing/.`, the exit code is 2.
- DEST is only made once there's a lamp to write. If it's a file or can't be made, its lamps are
  `unwritable`. A DEST at or below a dangling link overlaps if the link points into SOURCE, and
  otherwise can't be made.
- A lamp with several faults gets the first of `unreadable`, `invalid`, `no-tilt` and `unwritable`.
- A run that's killed may leave a hidden draft in DEST, such as `.a.af63dc4c8601ec8c.saving~`, which
  goes when that file is next saved.
- A tilt file's name may begin with a dot, but can't hold `/` or `\`, end in `.ies` in any letter
  case, or be like a draft's. No other command opens a tilt file.
- A tilt file in DEST is replaced if any lamp that names it may be saved, even if a lamp that has to
  stay shares it. It's saved before its lamp, and stays if saving the lamp then fails.
- A dry run says `unwritable` if a link, a file or a folder is in the way. It doesn't foresee a
  refused write, a full disk, or a DEST at or below a dangling link.
- A name is printed as its own bytes, and CR counts as a line break.
- The total bytes are those of the rows that have figures, including `current` and `planned` ones.
