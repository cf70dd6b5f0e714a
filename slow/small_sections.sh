#!/bin/sh
# Random mirrored sections of eight thick strips, with up to ten cases, are each answered in about a
# minute at worst. This takes several minutes, so run it by hand, with PROGRAM set to the tool.
set -eu

# Prints a flat bar, an octagon or a diamond of four cells, and its cases. Every fourth is a
# nanometer off its mirror.
section() {
  awk -v seed="$1" '
  function any(size) { return int(size * (2 * rand() - 1)) }
  function joint(i, x, y) { printf "joint j%d %.6f %.2f\n", i, x + (seed % 4 == 0 && i == 1) * 1e-6, y }
  function strip(from, to) { print "strip s" from to, "j" from, "j" to, 13 }
  function on_circle(eighths) { return sprintf("%.2f", 90 * sin(eighths * atan2(1, 1))) }
  BEGIN {
    srand(seed)
    if (seed % 3 == 0) for (i = 0; i <= 8; i++) {
      joint(i, 0, 40 * i + any(15))
      if (i > 0) strip(i - 1, i)
    }
    if (seed % 3 == 1) for (i = 0; i < 8; i++) {
      joint(i, on_circle(i + 0.5), on_circle(i + 2.5))
      strip(i, (i + 1) % 8)
    }
    if (seed % 3 == 2) for (i = 0; i < 4; i++) {
      if (i == 0) joint(4, 0, any(30))
      joint(i, on_circle(2 * i), on_circle(2 * i + 2))
      strip(i, (i + 1) % 4)
      strip(i, 4)
    }

    for (i = seed % 2 ? 10 : 1 + seed % 9; i > 0; i--) {
      moments = seed % 3 ? "moment-x " any(600) " moment-y " any(300) : ""
      print "case c" i, "shear", any(4000), any(4000), "at 0", 60 + any(60), moments
    }
  }'
}

for seed in $(seq 1 24); do
  # The limits leave room to thin the walls to about half.
  limits=$({ section "$seed"; echo limits stress 1e9 twist 1e9; } | "$PROGRAM" --as-drawn - |
    awk '/^c[0-9]/ { if ($2 > stress) stress = $2; if ($3 ^ 2 > twist ^ 2) twist = $3 }
      END { print "limits stress", 2 * stress, "twist", 10 * sqrt(twist ^ 2) + 0.001 }')
  if [ $((seed % 3)) -ne 0 ] && [ $((seed % 2)) -ne 0 ]; then limits="$limits buckling 100"; fi

  start=$(date +%s)
  { section "$seed"; echo "$limits"; } | timeout 75 "$PROGRAM" - > /dev/null ||
    { echo "section $seed got no answer"; exit 1; }
  echo "section $seed: $(($(date +%s) - start)) s"
done
