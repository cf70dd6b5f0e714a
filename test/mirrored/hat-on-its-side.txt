joint j0 112 145
joint j1 100 145
joint j2 100 170
joint j3 160 170
joint j4 160 230
joint j5 100 230
joint j6 100 255
joint j7 112 255
strip s0 j0 j1 4
strip s1 j1 j2 4
strip s2 j2 j3 4
strip s3 j3 j4 4
strip s4 j4 j5 4
strip s5 j5 j6 4
strip s6 j6 j7 4
limits stress 120 twist 0.1
case a shear -3000 0 at 100 200 moment-y 700
