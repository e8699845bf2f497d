# Notes

## Open questions
- **What is the chosen error a share of?** The spec doesn't say. It's a percentage of each value
  here. A share of the peak would let a spotlight's dim surround change so much that the lamp's
  total light could double, so that's a separate option, `--floor`, which is off by default.
- **Should the written file stay unfolded?** The spec asks both for unfolding and for a smaller
  file. The file is folded again where its values allow, unless `--unfold` is given.
- **Should wrong counts be repaired?** They're explained, and the file is refused, since a wrong
  guess would put light in the wrong direction.

## Rules that must always hold
1. A file is only accepted, or written, if its number of brightness values equals its two angle
   counts multiplied together.
2. At every angle of my original, including those that its symmetry implies, the written file is
   within the error that I chose.
3. The written file claims a symmetry only if my original's values match their mirror images,
   within that error.
4. Unless I set a floor, a direction that was dark stays dark.
5. My keywords, tilt data and lamp figures come through unchanged.
6. My original is never overwritten, and a run that fails never leaves half a file.
