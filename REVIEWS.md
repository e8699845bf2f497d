# Reviews

## 2027-01-08, of ea9017e

I found one small bug, and no panic, wrong figure or broken error.

### What I tried, on the built program
- 12,000 generated lamps against a separate model in exact fractions, with and without
  `--keep-light`. They had every symmetry, open circles, uneven angles, values from 1e-8 to billions,
  and errors and floors from 0 to 100. The error, the 0.1%, the lumens and all six widths agreed.
- 20,000 damaged files, the example cut at every byte, keywords that resemble `TILT=`, odd line ends,
  encodings and spellings of numbers, a file that holds two lamps, and many wrong counts.
- Writing over the original through links, redirection and pipes, and writing to a full device.
- `library` with long and non-UTF-8 names, pipes, links, odd tilt names, overlapping folders, and a
  DEST that's hard-linked to SOURCE. On 600 lamps, four runs at once and 40 kills at random times
  left every lamp whole, with its tilt file.
- A million values take under 2 s. A narrow spot of 6.5 million with `--floor 1` takes 3 s, or 34 s
  with `--keep-light`.
- Not tried: refused permissions, mounts, a power cut, or any manufacturer's file.

### Bug
1. **`library` fails on a link to an ordinary file outside SOURCE, if the link's name holds `\..\`.**
   Few libraries will have one, and every lamp is still written.

       mkdir lib; cp examples/downlight.ies lib; echo x > real.pdf
       ln -s ../real.pdf 'lib/docs\..\cat.pdf'
       iesnorm library lib out

   The link should get no row, and the exit code should be 0, as when it's named `cat.pdf`.
   NOTES.md gives a link a row only if it's named like a lamp or leads to a folder. The program
   printed `docs\..\cat.pdf,unreadable,,,,,,,`, advised editing package.stet, and exited with 2.

### For the owner to decide
None of these breaks a written rule, but each could hurt a user. The worst is first.

1. **A pipeline can replace the original.** `iesnorm tidy a.ies -e 5 | iesnorm tidy - -o a.ies` exits
   with 0, and the example's 6,735 bytes are now 504. Any filter that changes a byte does the same,
   and `tidy a.ies > a.ies` leaves an empty file. Should a piped run refuse to replace any file?
2. **A half circle that ends just past 180 is taken for a full one, with no warning.** With vertical
   angles `0 45 90`, horizontal ones `0 90 180.00002` and values `100 100 0  100 1000 0  100 100 0`,
   `check` gives 1139.6 lm. With `180` it gives 1885.2. `tidy` then writes the lamp with one of its two
   beams missing. Should a circle with so wide a gap be refused?
3. **The error doesn't limit the beam's width,** though the spec's first line speaks of keeping the
   beam. With vertical angles `0 10 20 40 60 90` and one plane of `502 499 502 1000 400 0`, the
   default 1% takes the width from 43.3 to 113.3 degrees, as 499 rises past half the peak. The
   summary shows it.
4. **A floor can multiply the total light,** and README.md suggests trying one. `--floor 1` took a
   narrow spot of 100,000 cd, with a 0.5 cd background, from 389.7 lm to 6698.0. The summary shows it,
   and `--keep-light` prevents it. Should there be a warning?
5. **`tidy` doesn't look after a tilt file.** For a lamp with `TILT=t.dat`, `-o other/a.ies` doesn't
   copy it or say that it's needed, and `-o t.dat` overwrites it.
6. **A lamp whose angles start just above 0 has half its width.** With values `900 600 300 0`, angles
   `0 30 60 90` give 90.0 degrees, and `0.5 30 60 90` give 44.5, since the gap counts as dark.
7. **A missing lamp figure is blamed on the angles.** If `1 1 12` is `1 12`, a file that lists
   `0 45 90` is refused with "It seems to list 2 vertical angles, ending at 90."
8. **A lamp's name can be a spreadsheet formula.** `=1+1.ies` begins its CSV row just as it is.
