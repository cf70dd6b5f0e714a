joint j0 -15 50
joint j1 -15 60
joint j2 -30 60
joint j3 -30 0
joint j4 30 0
joint j5 30 60
joint j6 15 60
joint j7 15 50
strip s0 j0 j1 4
strip s1 j1 j2 4
strip s2 j2 j3 4
strip s3 j3 j4 4
strip s4 j4 j5 4
strip s5 j5 j6 4
strip s6 j6 j7 4
limits stress 120 twist 0.25
case a shear 0 -3000 at 0 0 moment-x -700
