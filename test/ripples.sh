#!/bin/sh
# Tidies lamps whose values ripple at the edge of the error, which is the search's hardest case.
# Each would take minutes if the time grew with the square of the number of angles.
set -eu

# Writes a lamp of 180,000 vertical angles. Each plane is a first value and a pattern to repeat.
lamp() {
  awk 'BEGIN {
    rows = 180000
    print "TILT=NONE"
    print "1 -1 1", rows, "2 1 2 0 0 0 1 1 9"
    for (v = 0; v < rows; v++) print v / 1000
    print "0 90"
    for (plane = 1; plane <= 2; plane++) {
      period = split(ARGV[2 * plane], pattern, " ")
      print ARGV[2 * plane - 1]
      for (v = 1; v < rows - 1; v++) print pattern[v % period + 1]
      print 100.5
    }
  }' "$@" > lamp.ies
}

# One long span keeps growing, but only by a few angles at a time.
lamp 100 "100.35 100 100 99.65 100" 100 100
timeout 40 "$PROGRAM" tidy lamp.ies -o small.ies

# Each angle can only go once the one after it has gone.
lamp 100 "100 101.000000001" 101.000000001 "101.000000001 100"
timeout 40 "$PROGRAM" tidy lamp.ies -o small.ies
