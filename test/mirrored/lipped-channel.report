7 strips, 8 joints, 0 closed cells

Property                               as drawn  thinned
Area (mm²)                               920.00   292.00
Mass (kg/m)                              2.4840  0.78840
Centroid x (mm)                           0.000    0.000
Centroid y (mm)                          28.261   30.034
Shear center x (mm)                       0.000    0.000
Shear center y (mm)                     -37.601  -42.664
Ixx (mm⁴)                                516364   184973
Iyy (mm⁴)                                585747   172812
Ixy (mm⁴)                                     0        0
Torsion constant J (mm⁴)                 4906.7   210.23
Strong axis, from x (°)                   90.00     0.00
Bending stiffness, strong axis (N·m²)     40417    12763
Bending stiffness, weak axis (N·m²)       35629    11924
Twisting stiffness GJ (N·m²)             127.57   5.4661

           Stress (MPa)  Stress (MPa)  Twist (°/m)  Twist (°/m)
Load case      as drawn       thinned     as drawn      thinned
a                 46.35        119.06       0.0000       0.0000
(limit)          120.00        120.00       0.2500       0.2500

      Thick (mm)  Thick (mm)  Stress (MPa)           Stress (MPa)
Wall    as drawn     thinned      as drawn  in case       thinned  in case
s0          4.00        1.10         43.11  a              113.62  a
s1          4.00        2.20         46.35  a              118.66  a
s2          4.00        1.00         43.67  a              119.06  a
s3          4.00        1.40         41.90  a              119.03  a
s4          4.00        1.00         43.67  a              119.06  a
s5          4.00        2.20         46.35  a              118.66  a
s6          4.00        1.10         43.11  a              113.62  a

Thinned 7 of 7 walls, which saves 68.3% of the mass.
Every load case still meets the stress and twist limits. Buckling isn't checked.
