#!/bin/sh
# Tidies a file with a value every quarter of a degree, which is far finer than real ones are.
set -eu

# The lamp is a perfect diffuser of 1000 cd, which gives 1000 pi lumens in a beam of 120 degrees.
awk 'BEGIN {
  print "TILT=NONE"
  print "1 -1 1 721 1441 1 2 0 0 0 1 1 9"
  for (v = 0; v <= 720; v++) print v / 4
  for (h = 0; h <= 1440; h++) print h / 4
  for (h = 0; h <= 1440; h++)
    for (v = 0; v <= 720; v++) print (v < 360 ? 1000 * cos(v * atan2(0, -1) / 720) : 0)
}' > large.ies

"$PROGRAM" tidy large.ies -o small.ies 2> summary
cat summary
grep -q 'none -> the same all around' summary
grep -q 'total light  *3141.6 lm' summary
grep -q 'beam width 0-180  *120.0 deg' summary
grep -q 'beam width at peak  *120.0 deg' summary
[ "$(wc -c < small.ies)" -lt 300 ]

# A coarser trim loses light, which --keep-light puts back. A flag may come before the folders.
mkdir lib
mv large.ies lib
"$PROGRAM" library -e 5 lib plain > report
awk -F, 'END { exit !($6 < 0.99 * $5) }' report
"$PROGRAM" library -e 5 --keep-light lib kept > report
awk -F, 'END { exit !($4 < 300 && $5 == 3141.6 && 3138.5 <= $6 && $6 <= 3144.7) }' report
