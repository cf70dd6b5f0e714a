#!/bin/sh
# Runs the built program on sections with very many cells.
set -eu

# Prints a grid of cells that are 30 mm wide and 20 mm high, with a load through its middle.
grid() {
  awk -v size="$1" 'BEGIN {
    for (x = 0; x <= size; x++) for (y = 0; y <= size; y++) {
      print "joint j" x "_" y, x * 30, y * 20
      if (x > 0) print "strip h" x "_" y, "j" (x - 1) "_" y, "j" x "_" y, 3
      if (y > 0) print "strip v" x "_" y, "j" x "_" (y - 1), "j" x "_" y, 3
    }
    print "limits stress 110 twist 0.5"
    print "case lift shear 0", size * size * 300, "at", size * 15, 0, "moment-x", size ^ 3 * 12
  }'
}

expect_line() {
  grep -qE -- "$1" out || { echo "expected a line like '$1', but got:"; tail -5 out; exit 1; }
}

grid 100 | "$PROGRAM" --as-drawn --flows - > out
expect_line '^20,200 strips, 10,201 joints, 10,000 closed cells$'
expect_line '^Shear center x \(mm\) +1500\.000$'
expect_line '^Shear center y \(mm\) +1000\.000$'
expect_line '^lift +[0-9.]+ +0\.0000$'

grid 100 | sed 's/^limits/& buckling 2/' | "$PROGRAM" --as-drawn - > out
[ "$(grep -c 'both held' out)" -eq 20200 ]

grid 15 | "$PROGRAM" - > out
expect_line '^Thinned 480 of 480 walls'

# The columns are the wall, two thicknesses, and each stress with its case.
awk '/^[hv][0-9]/ { walls++; if ($3 < 1 || $3 > $2 || $6 > 110) wrong++ }
  END { exit walls != 480 || wrong > 0 }' out

# A comb whose 10,000 teeth each stop at the face of one long roof.
awk 'BEGIN {
  for (i = 0; i <= 10000; i++) {
    print "joint foot" i, i * 10, 0
    print "joint tip" i, i * 10, (i == 0 ? 30 : 28.5)
    print "strip tooth" i, "foot" i, "tip" i, 3
    if (i > 0) print "strip floor" i, "foot" (i - 1), "foot" i, 3
  }
  print "joint eave 100010 30"
  print "strip roof tip0 eave 3"
}' | "$PROGRAM" - > out
[ "$(grep -c '^Warning' out)" -eq 10000 ]
[ "$(grep -c 'joint tip[0-9]* touches the metal of strip roof,' out)" -eq 10000 ]
