4 strips, 4 joints, 1 closed cell

Cell  Area (mm²)  Joints, counterclockwise
1         5000.0  A B C D

Property                               as drawn  thinned
Area (mm²)                               1100.0   660.00
Mass (kg/m)                              2.9700   1.7820
Centroid x (mm)                          50.000   50.000
Centroid y (mm)                          25.000   25.000
Shear center x (mm)                      50.000   50.000
Shear center y (mm)                      25.000   25.000
Ixx (mm⁴)                                563567   321011
Iyy (mm⁴)                               1416892   916755
Ixy (mm⁴)                                     0        0
Torsion constant J (mm⁴)                1205167   734398
Strong axis, from x (°)                   90.00    90.00
Bending stiffness, strong axis (N·m²)     97766    63256
Bending stiffness, weak axis (N·m²)       38886    22150
Twisting stiffness GJ (N·m²)              31334    19094

           Stress (MPa)  Stress (MPa)  Twist (°/m)  Twist (°/m)
Load case      as drawn       thinned     as drawn      thinned
hanging           71.56        109.16      -0.7680      -1.2603
(limit)          110.00        110.00       1.5000       1.5000

       Thick (mm)  Thick (mm)  Stress (MPa)           Stress (MPa)
Wall     as drawn     thinned      as drawn  in case       thinned  in case
floor        4.00        2.20         63.73  hanging        109.16  hanging
right        3.00        2.20         71.56  hanging        107.20  hanging
roof         4.00        2.20         52.98  hanging         91.48  hanging
left         3.00        2.20         44.47  hanging         76.55  hanging

Thinned 4 of 4 walls, which saves 40.0% of the mass.
Every load case still meets the stress and twist limits. Buckling isn't checked.
