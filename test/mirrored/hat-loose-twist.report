7 strips, 8 joints, 0 closed cells

Property                               as drawn  thinned
Area (mm²)                               1016.0   293.00
Mass (kg/m)                              2.7432  0.79110
Centroid x (mm)                           0.000    0.000
Centroid y (mm)                          28.913   29.980
Shear center x (mm)                       0.000    0.000
Shear center y (mm)                      78.062   78.057
Ixx (mm⁴)                                595835   184235
Iyy (mm⁴)                               1166835   326604
Ixy (mm⁴)                                     0        0
Torsion constant J (mm⁴)                 5418.7   139.50
Strong axis, from x (°)                   90.00    90.00
Bending stiffness, strong axis (N·m²)     80512    22536
Bending stiffness, weak axis (N·m²)       41113    12712
Twisting stiffness GJ (N·m²)             140.89   3.6269

           Stress (MPa)  Stress (MPa)  Twist (°/m)  Twist (°/m)
Load case      as drawn       thinned     as drawn      thinned
a                 39.71        119.55       0.0000       0.0000
(limit)          120.00        120.00       1.0000       1.0000

      Thick (mm)  Thick (mm)  Stress (MPa)           Stress (MPa)
Wall    as drawn     thinned      as drawn  in case       thinned  in case
s0          4.00        1.00         34.05  a              114.20  a
s1          4.00        1.30         37.35  a              119.55  a
s2          4.00        1.00         37.42  a              119.48  a
s3          4.00        1.40         39.71  a              119.45  a
s4          4.00        1.00         37.42  a              119.48  a
s5          4.00        1.30         37.35  a              119.55  a
s6          4.00        1.00         34.05  a              114.20  a

Thinned 7 of 7 walls, which saves 71.2% of the mass.
Every load case still meets the stress and twist limits. Buckling isn't checked.
