#!/bin/sh
# Two small mirrored sections that have very many mixes close to their lightest. The limits are on
# processor time, so that a busy machine doesn't fail them.
set -eu

cat > octagon <<END
joint j0 100 41.42
joint j1 41.42 100
joint j2 -41.42 100
joint j3 -100 41.42
joint j4 -100 -41.42
joint j5 -41.42 -100
joint j6 41.42 -100
joint j7 100 -41.42
strip s0 j0 j1 12
strip s1 j1 j2 12
strip s2 j2 j3 12
strip s3 j3 j4 12
strip s4 j4 j5 12
strip s5 j5 j6 12
strip s6 j6 j7 12
strip s7 j7 j0 12
limits stress 130 twist 1
case pull axial 600000
END

(ulimit -t 10; "$PROGRAM" octagon > out 2> err)
grep '^Area.* 4622\.5$' out
[ ! -s err ]

cat > stepped-bar <<END
joint j0 0 0
joint j1 0 41
joint j2 0 66
joint j3 0 103
joint j4 0 158
joint j5 0 178
joint j6 0 219
joint j7 0 260
joint j8 0 297
strip s0 j0 j1 12
strip s1 j1 j2 10
strip s2 j2 j3 12
strip s3 j3 j4 12
strip s4 j4 j5 10
strip s5 j5 j6 12
strip s6 j6 j7 2
strip s7 j7 j8 10
limits stress 137.0 twist 0.27
case c0 shear -2400 0 at 0 126 torque -14 moment-x -90 moment-y -240
case c1 shear 2700 -600 at 0 126 moment-x 300
END

# It should take well under a minute. The rest is for a slower machine.
(ulimit -t 100; "$PROGRAM" stepped-bar > out 2> err)
grep -q 'a lighter mix may exist' err
[ "$(wc -l < err)" -eq 1 ]
grep -q 'still meets the stress and twist limits' out

# With one joint moved off the line, so that no mixes are ruled out, it gets 1750.3 mm².
grep '^Area' out
awk '/^Area/ { area = $4 } END { exit !(area > 0 && area <= 1750.3) }' out
