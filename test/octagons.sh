#!/bin/sh
# A thick octagonal tube under a pull is answered in ten seconds, with no warning, and is no heavier
# than any mirrored mix that has area enough. Its flats are nearly as long as its slopes, so the
# mixes' areas come in tight bunches, and the area that's needed is seldom in one.
set -eu

for seed in $(seq 1 24); do
  awk -v seed="$seed" 'BEGIN {
    srand(seed)
    r = 50 + int(100 * rand())
    h = sprintf("%." (1 + seed % 3) "f", r * 0.41421356)
    split(r " " h " -" h " -" r " -" r " -" h " " h " " r, x)
    for (i = 0; i < 8; i++) {
      print "joint j" i, x[i + 1], x[(i + 2) % 8 + 1]
      print "strip s" i, "j" i, "j" (i + 1) % 8, 13
    }

    needed = int(r * (20 + 50 * rand()))
    print "limits stress 100 twist 1"
    for (i = 1 + seed % 4; i > 0; i--) print "case c" i, "axial", 100 * needed / i

    # These count the steps in all four flats, and in one side of the slopes.
    least = 1e9
    for (flats = 40; flats <= 520; flats++) for (slopes = 20; slopes <= 260; slopes++) {
      area = (2 * h * flats + 2 * sqrt(2) * (r - h) * slopes) / 10
      if (area >= needed && area < least) least = area
    }
    printf "%.6f\n", least > "least"
  }' > octagon

  (ulimit -t 10; "$PROGRAM" octagon > out 2> err) || { echo "octagon $seed got no answer"; exit 1; }
  [ ! -s err ]

  # The area is worked out from the walls, since the report rounds it.
  awk -v least="$(cat least)" '
    /^joint/ { x[n++] = $3; y[n - 1] = $4 }
    /^s[0-7] / { i = substr($1, 2); j = (i + 1) % 8; area += $3 * sqrt((x[i] - x[j]) ^ 2 + (y[i] - y[j]) ^ 2) }
    END { exit !(area > 0 && area <= least * 1.000001) }' octagon out
done
