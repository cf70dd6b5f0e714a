#!/bin/sh
# A floor with 61 ribs is adequate at 4372 mm², with a 1.0 mm floor and 1.3 mm ribs. It has to come
# out no heavier, and with the same walls in any order of its lines.
set -eu

awk 'BEGIN {
  for (i = 0; i <= 60; i++) {
    print "joint foot" i, i * 20, 0
    print "joint tip" i, i * 20, 40
    print "strip rib" i, "foot" i, "tip" i, 4
    if (i > 0) print "strip floor" i, "foot" (i - 1), "foot" i, 4
  }
  print "limits stress 120 twist 0.1"
  print "case a shear 0 -30000 at 600 0 moment-x -3600"
}' > floor

"$PROGRAM" floor > out
sort -r floor | "$PROGRAM" - > reordered

grep '^Area' out
awk '/^Area/ { area = $4 } END { exit !(area > 0 && area <= 4372) }' out
[ "$(sort out)" = "$(sort reordered)" ]
