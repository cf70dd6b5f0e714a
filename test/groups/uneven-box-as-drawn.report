4 strips, 4 joints, 1 closed cell

Cell  Area (mm²)  Joints, counterclockwise
1         5000.0  A B C D

Property                               as drawn
Area (mm²)                               1100.0
Mass (kg/m)                              2.9700
Centroid x (mm)                          50.000
Centroid y (mm)                          25.000
Shear center x (mm)                      50.000
Shear center y (mm)                      25.000
Ixx (mm⁴)                                563567
Iyy (mm⁴)                               1416892
Ixy (mm⁴)                                     0
Torsion constant J (mm⁴)                1205167
Strong axis, from x (°)                   90.00
Bending stiffness, strong axis (N·m²)     97766
Bending stiffness, weak axis (N·m²)       38886
Twisting stiffness GJ (N·m²)              31334

           Stress (MPa)  Twist (°/m)
Load case      as drawn     as drawn
hanging           71.56      -0.7680
(limit)          110.00       1.5000

       Thick (mm)  Stress (MPa)
Wall     as drawn      as drawn  in case
floor        4.00         63.73  hanging
right        3.00         71.56  hanging
roof         4.00         52.98  hanging
left         3.00         44.47  hanging
