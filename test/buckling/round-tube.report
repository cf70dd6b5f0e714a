36 strips, 36 joints, 1 closed cell

Cell  Area (mm²)  Joints, counterclockwise
1          31257  j0 j1 j2 j3 j4 j5 j6 j7 j8 j9 j10 j11 j12 j13 j14 j15 j16 j17 j18 j19 j20 j21 j22 j23 j24 j25 j26 j27 j28 j29 j30 j31 j32 j33 j34 j35

Property                               as drawn  thinned
Area (mm²)                               1882.6   627.52
Mass (kg/m)                              5.0829   1.6943
Centroid x (mm)                           0.000    0.000
Centroid y (mm)                           0.000    0.000
Shear center x (mm)                       0.000    0.000
Shear center y (mm)                       0.000    0.000
Ixx (mm⁴)                               9365859  3121744
Iyy (mm⁴)                               9365859  3121744
Ixy (mm⁴)                                     0        0
Torsion constant J (mm⁴)               18688287  6227756
Strong axis, from x (°)                    0.00     0.00
Bending stiffness, strong axis (N·m²)    646244   215400
Bending stiffness, weak axis (N·m²)      646244   215400
Twisting stiffness GJ (N·m²)             485895   161922

           Stress (MPa)  Stress (MPa)  Twist (°/m)  Twist (°/m)  Buckling  Buckling
Load case      as drawn       thinned     as drawn      thinned  as drawn   thinned
drive             33.29         97.94       0.4127       1.2385     0.003     0.077
(limit)          110.00        110.00       2.0000       2.0000     1.000     1.000

      Thick (mm)  Thick (mm)  Stress (MPa)           Stress (MPa)
Wall    as drawn     thinned      as drawn  in case       thinned  in case
s0          3.00        1.00         33.29  drive           97.94  drive
s1          3.00        1.00         33.29  drive           97.94  drive
s2          3.00        1.00         33.29  drive           97.94  drive
s3          3.00        1.00         33.29  drive           97.94  drive
s4          3.00        1.00         33.29  drive           97.94  drive
s5          3.00        1.00         33.29  drive           97.94  drive
s6          3.00        1.00         33.29  drive           97.94  drive
s7          3.00        1.00         33.29  drive           97.94  drive
s8          3.00        1.00         33.29  drive           97.94  drive
s9          3.00        1.00         33.29  drive           97.94  drive
s10         3.00        1.00         33.29  drive           97.94  drive
s11         3.00        1.00         33.29  drive           97.94  drive
s12         3.00        1.00         33.29  drive           97.94  drive
s13         3.00        1.00         33.29  drive           97.94  drive
s14         3.00        1.00         33.29  drive           97.94  drive
s15         3.00        1.00         33.29  drive           97.94  drive
s16         3.00        1.00         33.29  drive           97.94  drive
s17         3.00        1.00         33.29  drive           97.94  drive
s18         3.00        1.00         33.29  drive           97.94  drive
s19         3.00        1.00         33.29  drive           97.94  drive
s20         3.00        1.00         33.29  drive           97.94  drive
s21         3.00        1.00         33.29  drive           97.94  drive
s22         3.00        1.00         33.29  drive           97.94  drive
s23         3.00        1.00         33.29  drive           97.94  drive
s24         3.00        1.00         33.29  drive           97.94  drive
s25         3.00        1.00         33.29  drive           97.94  drive
s26         3.00        1.00         33.29  drive           97.94  drive
s27         3.00        1.00         33.29  drive           97.94  drive
s28         3.00        1.00         33.29  drive           97.94  drive
s29         3.00        1.00         33.29  drive           97.94  drive
s30         3.00        1.00         33.29  drive           97.94  drive
s31         3.00        1.00         33.29  drive           97.94  drive
s32         3.00        1.00         33.29  drive           97.94  drive
s33         3.00        1.00         33.29  drive           97.94  drive
s34         3.00        1.00         33.29  drive           97.94  drive
s35         3.00        1.00         33.29  drive           97.94  drive

                              Buckling           Buckling
Panel  Width (mm)  Edges      as drawn  in case   thinned  in case  Walls
1           17.43  both held     0.003  drive       0.077  drive    s0
2           17.43  both held     0.003  drive       0.077  drive    s1
3           17.43  both held     0.003  drive       0.077  drive    s2
4           17.43  both held     0.003  drive       0.077  drive    s3
5           17.43  both held     0.003  drive       0.077  drive    s4
6           17.43  both held     0.003  drive       0.077  drive    s5
7           17.43  both held     0.003  drive       0.077  drive    s6
8           17.43  both held     0.003  drive       0.077  drive    s7
9           17.43  both held     0.003  drive       0.077  drive    s8
10          17.43  both held     0.003  drive       0.077  drive    s9
11          17.43  both held     0.003  drive       0.077  drive    s10
12          17.43  both held     0.003  drive       0.077  drive    s11
13          17.43  both held     0.003  drive       0.077  drive    s12
14          17.43  both held     0.003  drive       0.077  drive    s13
15          17.43  both held     0.003  drive       0.077  drive    s14
16          17.43  both held     0.003  drive       0.077  drive    s15
17          17.43  both held     0.003  drive       0.077  drive    s16
18          17.43  both held     0.003  drive       0.077  drive    s17
19          17.43  both held     0.003  drive       0.077  drive    s18
20          17.43  both held     0.003  drive       0.077  drive    s19
21          17.43  both held     0.003  drive       0.077  drive    s20
22          17.43  both held     0.003  drive       0.077  drive    s21
23          17.43  both held     0.003  drive       0.077  drive    s22
24          17.43  both held     0.003  drive       0.077  drive    s23
25          17.43  both held     0.003  drive       0.077  drive    s24
26          17.43  both held     0.003  drive       0.077  drive    s25
27          17.43  both held     0.003  drive       0.077  drive    s26
28          17.43  both held     0.003  drive       0.077  drive    s27
29          17.43  both held     0.003  drive       0.077  drive    s28
30          17.43  both held     0.003  drive       0.077  drive    s29
31          17.43  both held     0.003  drive       0.077  drive    s30
32          17.43  both held     0.003  drive       0.077  drive    s31
33          17.43  both held     0.003  drive       0.077  drive    s32
34          17.43  both held     0.003  drive       0.077  drive    s33
35          17.43  both held     0.003  drive       0.077  drive    s34
36          17.43  both held     0.003  drive       0.077  drive    s35

Thinned 36 of 36 walls, which saves 66.7% of the mass.
Every load case still meets the stress, twist and buckling limits. Only local buckling is checked.
