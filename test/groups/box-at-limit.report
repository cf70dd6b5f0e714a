4 strips, 4 joints, 1 closed cell

Cell  Area (mm²)  Joints, counterclockwise
1         5000.0  A B C D

Property                               as drawn  thinned
Area (mm²)                               690.00   690.00
Mass (kg/m)                              1.8630   1.8630
Centroid x (mm)                          50.000   50.000
Centroid y (mm)                          25.000   25.000
Shear center x (mm)                      50.000   50.000
Shear center y (mm)                      25.000   25.000
Ixx (mm⁴)                                335619   335619
Iyy (mm⁴)                                958435   958435
Ixy (mm⁴)                                     0        0
Torsion constant J (mm⁴)                 767883   767883
Strong axis, from x (°)                   90.00    90.00
Bending stiffness, strong axis (N·m²)     66132    66132
Bending stiffness, weak axis (N·m²)       23158    23158
Twisting stiffness GJ (N·m²)              19965    19965

           Stress (MPa)  Stress (MPa)  Twist (°/m)  Twist (°/m)
Load case      as drawn       thinned     as drawn      thinned
pull             100.00        100.00       0.0000       0.0000
(limit)          100.00        100.00       1.0000       1.0000

       Thick (mm)  Thick (mm)  Stress (MPa)           Stress (MPa)
Wall     as drawn     thinned      as drawn  in case       thinned  in case
floor        2.30        2.30        100.00  pull           100.00  pull
right        2.30        2.30        100.00  pull           100.00  pull
roof         2.30        2.30        100.00  pull           100.00  pull
left         2.30        2.30        100.00  pull           100.00  pull

The section meets its limits as drawn, but no wall could be thinned.
