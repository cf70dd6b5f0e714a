6 strips, 6 joints, 1 closed cell
Warning: joint F touches the metal of strip roof, but isn't joined to it.

Cell  Area (mm²)  Joints, counterclockwise
1         8000.0  A E F E B C D

Property                               as drawn
Area (mm²)                               1315.5
Mass (kg/m)                              3.5518
Centroid x (mm)                          50.000
Centroid y (mm)                          39.866
Shear center x (mm)                      50.000
Shear center y (mm)                      40.000
Ixx (mm⁴)                               1337493
Iyy (mm⁴)                               1700537
Ixy (mm⁴)                                     0
Torsion constant J (mm⁴)                2137280
Strong axis, from x (°)                   90.00
Bending stiffness, strong axis (N·m²)    117337
Bending stiffness, weak axis (N·m²)       92287
Twisting stiffness GJ (N·m²)              55569

           Stress (MPa)  Twist (°/m)
Load case      as drawn     as drawn
a                 72.83       0.0000
(limit)          110.00       1.5000

        Thick (mm)  Stress (MPa)
Wall      as drawn      as drawn  in case
floorL        3.00         60.72  a
floorR        3.00         60.72  a
right         3.00         72.83  a
left          3.00         72.83  a
roof          3.00         60.58  a
web           3.00         29.83  a
