6 strips, 6 joints, 1 closed cell

Cell  Area (mm²)  Joints, counterclockwise
1         5000.0  A B C D

Property                               as drawn  thinned
Area (mm²)                               1220.0   1180.0
Mass (kg/m)                              3.2940   3.1860
Centroid x (mm)                          49.775   50.000
Centroid y (mm)                          26.947   26.695
Shear center x (mm)                      47.212   50.000
Shear center y (mm)                      21.163   21.482
Ixx (mm⁴)                                623393   610004
Iyy (mm⁴)                               2234562  2107558
Ixy (mm⁴)                                 24910        0
Torsion constant J (mm⁴)                1124897  1095382
Strong axis, from x (°)                  -89.11    90.00
Bending stiffness, strong axis (N·m²)    154211   145422
Bending stiffness, weak axis (N·m²)       42988    42090
Twisting stiffness GJ (N·m²)              29247    28480

           Stress (MPa)  Stress (MPa)  Twist (°/m)  Twist (°/m)
Load case      as drawn       thinned     as drawn      thinned
pull              90.98         94.07       0.0000       0.0000
(limit)          100.00        100.00       1.0000       1.0000

       Thick (mm)  Thick (mm)  Stress (MPa)           Stress (MPa)
Wall     as drawn     thinned      as drawn  in case       thinned  in case
floor        4.00        4.00         90.98  pull            94.07  pull
roof         3.00        3.00         90.98  pull            94.07  pull
left         3.50        3.00         90.98  pull            94.07  pull
right        3.00        3.00         90.98  pull            94.07  pull
lip1         3.50        3.00         90.98  pull            94.07  pull
lip2         3.00        3.00         90.98  pull            94.07  pull

Thinned 2 of 6 walls, which saves 3.3% of the mass.
Every load case still meets the stress and twist limits. Buckling isn't checked.
