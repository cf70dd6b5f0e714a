4 strips, 4 joints, 1 closed cell

Cell  Area (mm²)  Joints, counterclockwise
1         5000.0  A B C D

Property                               as drawn  thinned
Area (mm²)                               850.00   610.00
Mass (kg/m)                              2.2950   1.6470
Centroid x (mm)                          52.941   54.098
Centroid y (mm)                          25.000   25.000
Shear center x (mm)                      57.965   56.307
Shear center y (mm)                      25.000   25.000
Ixx (mm⁴)                                427533   277181
Iyy (mm⁴)                               1117793   914900
Ixy (mm⁴)                                     0        0
Torsion constant J (mm⁴)                 925460   655518
Strong axis, from x (°)                   90.00    90.00
Bending stiffness, strong axis (N·m²)     77128    63128
Bending stiffness, weak axis (N·m²)       29500    19125
Twisting stiffness GJ (N·m²)              24062    17043

           Stress (MPa)  Stress (MPa)  Twist (°/m)  Twist (°/m)
Load case      as drawn       thinned     as drawn      thinned
pull              70.59         98.36       0.0000       0.0000
(limit)          100.00        100.00       1.0000       1.0000

       Thick (mm)  Thick (mm)  Stress (MPa)           Stress (MPa)
Wall     as drawn     thinned      as drawn  in case       thinned  in case
floor        3.00        1.80         70.59  pull            98.36  pull
right        3.00        3.00         70.59  pull            98.36  pull
roof         3.00        1.80         70.59  pull            98.36  pull
left         2.00        2.00         70.59  pull            98.36  pull

Thinned 2 of 4 walls, which saves 28.2% of the mass.
Every load case still meets the stress and twist limits. Buckling isn't checked.
