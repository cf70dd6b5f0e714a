joint j0 100 0
joint j1 98.4808 17.3648
joint j2 93.9693 34.202
joint j3 86.6025 50
joint j4 76.6044 64.2788
joint j5 64.2788 76.6044
joint j6 50 86.6025
joint j7 34.202 93.9693
joint j8 17.3648 98.4808
joint j9 0 100
joint j10 -17.3648 98.4808
joint j11 -34.202 93.9693
joint j12 -50 86.6025
joint j13 -64.2788 76.6044
joint j14 -76.6044 64.2788
joint j15 -86.6025 50
joint j16 -93.9693 34.202
joint j17 -98.4808 17.3648
joint j18 -100 0
joint j19 -98.4808 -17.3648
joint j20 -93.9693 -34.202
joint j21 -86.6025 -50
joint j22 -76.6044 -64.2788
joint j23 -64.2788 -76.6044
joint j24 -50 -86.6025
joint j25 -34.202 -93.9693
joint j26 -17.3648 -98.4808
joint j27 0 -100
joint j28 17.3648 -98.4808
joint j29 34.202 -93.9693
joint j30 50 -86.6025
joint j31 64.2788 -76.6044
joint j32 76.6044 -64.2788
joint j33 86.6025 -50
joint j34 93.9693 -34.202
joint j35 98.4808 -17.3648
strip s0 j0 j1 3
strip s1 j1 j2 3
strip s2 j2 j3 3
strip s3 j3 j4 3
strip s4 j4 j5 3
strip s5 j5 j6 3
strip s6 j6 j7 3
strip s7 j7 j8 3
strip s8 j8 j9 3
strip s9 j9 j10 3
strip s10 j10 j11 3
strip s11 j11 j12 3
strip s12 j12 j13 3
strip s13 j13 j14 3
strip s14 j14 j15 3
strip s15 j15 j16 3
strip s16 j16 j17 3
strip s17 j17 j18 3
strip s18 j18 j19 3
strip s19 j19 j20 3
strip s20 j20 j21 3
strip s21 j21 j22 3
strip s22 j22 j23 3
strip s23 j23 j24 3
strip s24 j24 j25 3
strip s25 j25 j26 3
strip s26 j26 j27 3
strip s27 j27 j28 3
strip s28 j28 j29 3
strip s29 j29 j30 3
strip s30 j30 j31 3
strip s31 j31 j32 3
strip s32 j32 j33 3
strip s33 j33 j34 3
strip s34 j34 j35 3
strip s35 j35 j0 3
limits stress 110 twist 2 buckling 1.5
case drive torque 3500
