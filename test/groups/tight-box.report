4 strips, 4 joints, 1 closed cell

Cell  Area (mm²)  Joints, counterclockwise
1         5000.0  A B C D

Property                               as drawn  thinned
Area (mm²)                               900.00   900.00
Mass (kg/m)                              2.4300   2.4300
Centroid x (mm)                          50.000   50.000
Centroid y (mm)                          25.000   25.000
Shear center x (mm)                      50.000   50.000
Shear center y (mm)                      25.000   25.000
Ixx (mm⁴)                                437950   437950
Iyy (mm⁴)                               1250225  1250225
Ixy (mm⁴)                                     0        0
Torsion constant J (mm⁴)                1002700  1002700
Strong axis, from x (°)                   90.00    90.00
Bending stiffness, strong axis (N·m²)     86266    86266
Bending stiffness, weak axis (N·m²)       30219    30219
Twisting stiffness GJ (N·m²)              26070    26070

           Stress (MPa)  Stress (MPa)  Twist (°/m)  Twist (°/m)
Load case      as drawn       thinned     as drawn      thinned
hanging           80.93         80.93      -0.9231      -0.9231
(limit)           83.00         83.00       1.5000       1.5000

       Thick (mm)  Thick (mm)  Stress (MPa)           Stress (MPa)
Wall     as drawn     thinned      as drawn  in case       thinned  in case
floor        3.00        3.00         80.93  hanging         80.93  hanging
right        3.00        3.00         78.98  hanging         78.98  hanging
roof         3.00        3.00         67.92  hanging         67.92  hanging
left         3.00        3.00         56.19  hanging         56.19  hanging

The section meets its limits as drawn, but no wall could be thinned.
