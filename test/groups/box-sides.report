4 strips, 4 joints, 1 closed cell

Cell  Area (mm²)  Joints, counterclockwise
1         5000.0  A B C D

Property                               as drawn  thinned
Area (mm²)                               900.00   630.00
Mass (kg/m)                              2.4300   1.7010
Centroid x (mm)                          50.000   50.000
Centroid y (mm)                          25.000   23.016
Shear center x (mm)                      50.000   50.000
Shear center y (mm)                      25.000   21.254
Ixx (mm⁴)                                437950   299753
Iyy (mm⁴)                               1250225   891755
Ixy (mm⁴)                                     0        0
Torsion constant J (mm⁴)                1002700   693052
Strong axis, from x (°)                   90.00    90.00
Bending stiffness, strong axis (N·m²)     86266    61531
Bending stiffness, weak axis (N·m²)       30219    20683
Twisting stiffness GJ (N·m²)              26070    18019

           Stress (MPa)  Stress (MPa)  Twist (°/m)  Twist (°/m)
Load case      as drawn       thinned     as drawn      thinned
hanging           81.74        109.18      -0.9231      -1.3355
(limit)          110.00        110.00       1.5000       1.5000

       Thick (mm)  Thick (mm)  Stress (MPa)           Stress (MPa)
Wall     as drawn     thinned      as drawn  in case       thinned  in case
floor        3.00        2.30         81.74  hanging        109.18  hanging
right        3.00        2.20         79.76  hanging        109.14  hanging
roof         3.00        1.80         67.30  hanging        106.55  hanging
left         3.00        2.20         57.29  hanging         78.08  hanging

Thinned 4 of 4 walls, which saves 30.0% of the mass.
Every load case still meets the stress and twist limits. Buckling isn't checked.
