# Reviews

## 2027-01-08, of ea9017e

I found one small bug, and no panic, wrong figure or broken error.

### What I tried, on the built program
- 12,000 generated lamps against a separate model in exact fractions, with and without
  `--keep-light`. They had every symmetry, open circles, uneven angles, values from 1e-8 to billions,
  and errors and floors from 0 to 100. The error, the 0.1%, the lumens and all six widths agreed.
- 20,000 damaged files, the example cut at every byte, keywords that resemble `TILT=`, odd line ends,
  encodings and spellings of numbers, a file that holds two lamps, and many wrong counts.
- Writing over the original through links, redirection and pipes, and writing to a full device.
- `library` with long and non-UTF-8 names, pipes, links, odd tilt names, overlapping folders, and a
  DEST that's hard-linked to SOURCE. On 600 lamps, four runs at once and 40 kills at random times
  left every lamp whole, with its tilt file.
- A million values take under 2 s. A narrow spot of 6.5 million with `--floor 1` takes 3 s, or 34 s
  with `--keep-light`.
- Not tried: refused permissions, mounts, a power cut, or any manufacturer's file.

### Bug
1. **`library` fails on a link to an ordinary file outside SOURCE, if the link's name holds `\..\`.**
   Few libraries will have one, and every lamp is still written.

       mkdir lib; cp examples/downlight.ies lib; echo x > real.pdf
       ln -s ../real.pdf 'lib/docs\..\cat.pdf'
       iesnorm library lib out

   The link should get no row, and the exit code should be 0, as when it's named `cat.pdf`.
   NOTES.md gives a link a row only if it's named like a lamp or leads to a folder. The program
   printed `docs\..\cat.pdf,unreadable,,,,,,,`, advised editing package.stet, and exited with 2.

### For the owner to decide
None of these breaks a written rule, but each could hurt a user. The worst is first.

1. **A pipeline can replace the original.** `iesnorm tidy a.ies -e 5 | iesnorm tidy - -o a.ies` exits
   with 0, and the example's 6,735 bytes are now 504. Any filter that changes a byte does the same,
   and `tidy a.ies > a.ies` leaves an empty file. Should a piped run refuse to replace any file?
2. **A half circle that ends just past 180 is taken for a full one, with no warning.** With vertical
   angles `0 45 90`, horizontal ones `0 90 180.00002` and values `100 100 0  100 1000 0  100 100 0`,
   `check` gives 1139.6 lm. With `180` it gives 1885.2. `tidy` then writes the lamp with one of its two
   beams missing. Should a circle with so wide a gap be refused?
3. **The error doesn't limit the beam's width,** though the spec's first line speaks of keeping the
   beam. With vertical angles `0 10 20 40 60 90` and one plane of `502 499 502 1000 400 0`, the
   default 1% takes the width from 43.3 to 113.3 degrees, as 499 rises past half the peak. The
   summary shows it.
4. **A floor can multiply the total light,** and README.md suggests trying one. `--floor 1` took a
   narrow spot of 100,000 cd, with a 0.5 cd background, from 389.7 lm to 6698.0. The summary shows it,
   and `--keep-light` prevents it. Should there be a warning?
5. **`tidy` doesn't look after a tilt file.** For a lamp with `TILT=t.dat`, `-o other/a.ies` doesn't
   copy it or say that it's needed, and `-o t.dat` overwrites it.
6. **A lamp whose angles start just above 0 has half its width.** With values `900 600 300 0`, angles
   `0 30 60 90` give 90.0 degrees, and `0.5 30 60 90` give 44.5, since the gap counts as dark.
7. **A missing lamp figure is blamed on the angles.** If `1 1 12` is `1 12`, a file that lists
   `0 45 90` is refused with "It seems to list 2 vertical angles, ending at 90."
8. **A lamp's name can be a spreadsheet formula.** `=1+1.ies` begins its CSV row just as it is.

## 2027-01-08, a second look, of 0055a1c

I looked where the review above didn't, and found one bug. The code hasn't changed since, so that
review's bug and points still stand.

### What I tried, on the built program
- Refused permissions, on lamps, tilt files and folders in SOURCE and DEST, and on the folders above.
- 1,842 runs of `library`, each with an error or a kill at one system call. SOURCE never changed, no
  lamp was partial, and every `written` or `current` row was true. An error just after the rename
  gives `unwritable` with the new lamp in place, and a few other errors leave the hidden draft.
- 6,000 generated lamps against a separate model, for what the last one left out. `--keep-light`'s
  factor and rounding were exact, and it trimmed less only when it had to (246 lamps). No further
  angle could be removed. Keywords of random bytes, tilt tables and lamp figures came through as
  spelled. Without the option, the file and summary were those of 36baeb2, from before the ticket.
- 1,806 files with one wrong count, or with an angle, value, row or plane too few or too many. All
  were refused, and a wrong count was always explained with the right one.
- Some 40 spellings of the command line, closed and full streams, low limits on file size and open
  files, paths of 6,000 bytes, many kinds of link, and other files coming and going in SOURCE.
- 32,000 lamps in one folder take 15 s. Noisy lamps of 130,000 values take under 2 s with each of
  12 sets of options.
- Still not tried: mounts, a power cut, or any manufacturer's file.

### Bug
1. **`tidy -` overwrites the original, if part of its standard input has already been read.** It
   takes a script that reads the first line itself, so it's rare, but the measurements are lost.

       cp examples/downlight.ies a.ies
       { read -r edition; iesnorm tidy - -o a.ies; } < a.ies

   It should exit with 2 and leave a.ies alone, as it does without the `read`. Rule 6 in NOTES.md
   says that the original is never overwritten, and README.md that `tidy` "won't write to the file
   that it read". Neither of README.md's two exceptions applies, as there's no pipe and the shell
   empties nothing. The program exited with 0, and replaced the 6,735 bytes with 2,659 trimmed ones.
   With `>> a.ies` in place of `-o a.ies`, it added those bytes to the end of the original.

### For the owner to decide
Each of these could hurt a user, though it may be what you want. The worst is first.

1. **Swapping SOURCE and DEST replaces a library's originals.** After `library lib small`, the slip
   `library small lib` exits with 0 and says `written`. The example's original went from 6,735 bytes
   to 988. Should `library` refuse to replace a lamp that isn't in the tidy form?
2. **So does pointing DEST at SOURCE during a run,** a gap that README.md names. With DEST a link
   that I repointed after 0.2 s, 829 of 1,000 originals were replaced, and the exit code was 0.
3. **A file that's cut inside its last number is accepted.** An uplight with vertical angles
   `90 135 180` and values `0 700 1000` has 2945.9 lm. Without its last three bytes it has 2325.9,
   and its beam is 45.3 degrees, not 115.7. Should a missing last line end get a warning?
4. **`--keep-light` can leave a noisy lamp almost untrimmed.** I gave a diffuser of 91 x 73 angles
   random noise of up to 0.4%. Its 53,000 bytes tidy to about 130, but with the option four of six
   such lamps stayed above 52,000. The ticket allows a larger file, but this is 400 times larger.
   It's the cost of the answer that NOTES.md gives to its open question.
5. **A lamp that's removed from SOURCE stays in DEST,** with no row, so renderers can go on using it.
6. **A wrong list of angles can be explained wrongly.** With counts of 3 x 3, vertical angles
   `0 45 90`, horizontal ones `0 90` and nine values that begin with 250, it says "1 value too few",
   though it's an angle that's missing. With a count of 5 and vertical angles `0 30 30 60 75 90`, it
   says "It seems to list 2 vertical angles", and doesn't mention the repeat.
7. **A tilt table's contents aren't checked.** `check` accepts a geometry of 9, tilt angles `90 0 0`
   and a factor of -1.
8. **An input that's named like the output's draft is deleted,** as by
   `tidy .1.ies.07fa48a83e43e771.saving~ -o 1.ies`. Only someone rescuing a draft would meet this.
