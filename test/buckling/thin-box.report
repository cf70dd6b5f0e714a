4 strips, 4 joints, 1 closed cell

Cell  Area (mm²)  Joints, counterclockwise
1          20000  A B C D

Property                               as drawn
Area (mm²)                               1160.0
Mass (kg/m)                              3.1320
Centroid x (mm)                         100.000
Centroid y (mm)                          50.000
Shear center x (mm)                     100.000
Shear center y (mm)                      50.000
Ixx (mm⁴)                               2366975
Iyy (mm⁴)                               6000068
Ixy (mm⁴)                                     0
Torsion constant J (mm⁴)                5073206
Strong axis, from x (°)                   90.00
Bending stiffness, strong axis (N·m²)    414005
Bending stiffness, weak axis (N·m²)      163321
Twisting stiffness GJ (N·m²)             131903

           Stress (MPa)  Twist (°/m)  Buckling
Load case      as drawn     as drawn  as drawn
sag              139.23       0.0000     4.730
(limit)          140.00       1.0000     1.000

       Thick (mm)  Stress (MPa)
Wall     as drawn      as drawn  in case
floor        2.10        136.65  sag
right        1.60        139.23  sag
roof         2.10        136.65  sag
left         1.60        139.23  sag

                              Buckling
Panel  Width (mm)  Edges      as drawn  in case  Walls
1          200.00  both held     0.102  sag      floor
2          100.00  both held     0.574  sag      right
3          200.00  both held     4.730  sag      roof
4          100.00  both held     0.574  sag      left

Case sag takes panel 3 to 4.7297 times its buckling limit.
The section fails as drawn, so no wall was thinned.
