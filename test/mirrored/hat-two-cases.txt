joint j0 -55 12
joint j1 -55 0
joint j2 -30 0
joint j3 -30 60
joint j4 30 60
joint j5 30 0
joint j6 55 0
joint j7 55 12
strip s0 j0 j1 4
strip s1 j1 j2 4
strip s2 j2 j3 4
strip s3 j3 j4 4
strip s4 j4 j5 4
strip s5 j5 j6 4
strip s6 j6 j7 4
limits stress 120 twist 0.1
case a shear 0 -3000 at 0 0 moment-x -700
case b shear 0 1500 at 0 60 moment-x 400 axial 2000
