#!/bin/sh
# A grid of 1,012 strips has a group for each row and one for all its webs. The rows are drawn
# unequal, and the bottom one's minimums allow it no one thickness.
set -eu

awk 'BEGIN {
  for (x = 0; x <= 22; x++) for (y = 0; y <= 22; y++) {
    here = "j" x "_" y
    least = (x == 1 && y == 0 ? 3.5 : 1)
    print "joint", here, x * 30, y * 20
    if (x > 0) print "strip h" x "_" y, "j" (x - 1) "_" y, here, 3 + x % 2, "min", least, "group row" y
    if (y > 0) print "strip v" x "_" y, "j" x "_" (y - 1), here, 3, "group webs"
  }
  print "limits stress 110 twist 0.5 buckling 2"
  print "case lift shear 0 400000 at 330 0 moment-x 450000"
}' > grid

"$PROGRAM" grid > out 2> err
grep -q 'group row0 is left as drawn' err
[ "$(wc -l < err)" -eq 1 ]

# The columns are the wall, two thicknesses, and each stress with its case.
awk '/^[hv][0-9]/ {
  split($1, parts, "_")
  group = /^v/ ? "webs" : parts[2]
  if (!(group in first)) first[group] = $3
  walls++
  if ($3 != (group == "0" ? $2 : first[group]) || $3 > $2 || $6 > 110) wrong++
} END { exit walls != 1012 || wrong > 0 }' out

# The closing lines count walls, and not groups.
thinner=$(awk '/^[hv][0-9]/ && $3 < $2' out | wc -l)
[ "$thinner" -gt 506 ]
grep -q "^Thinned $thinner of 1,012 walls" out
