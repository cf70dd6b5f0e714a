#!/bin/sh
# A duct of 140 strips, whose gently curved roof is one panel, is thinned until buckling stops it.
# It has to get the same walls in any order of its lines.
set -eu

awk 'BEGIN {
  for (i = 0; i <= 69; i++) {
    print "joint foot" i, i * 3, 0
    print "joint top" i, i * 3, 90 + i * (69 - i) / 100
    if (i > 0) print "strip floor" i, "foot" (i - 1), "foot" i, 8
    if (i > 0) print "strip roof" i, "top" i, "top" (i - 1), 8
  }
  print "strip left foot0 top0 8"
  print "strip right foot69 top69 8"
  print "limits stress 140 twist 1 buckling 2"
  print "case sag shear 0 -12000 at 60 100 moment-x -6000"
  print "case hog moment-x 1500"
}' > duct

"$PROGRAM" duct > out
sort -r duct | "$PROGRAM" - > reordered
grep -q 'stress, twist and buckling limits' out

# The columns are the panel, its width, two words for its edges, and each usage with its case.
awk '/both held/ { panels++; if ($7 > 1 || $7 < 0.8) wrong++ } END { exit panels != 4 || wrong > 0 }' out

walls() { grep -E '^(floor|roof|left|right)' "$1" | sort; }
[ "$(walls out | wc -l)" -eq 140 ]
[ "$(walls out)" = "$(walls reordered)" ]
