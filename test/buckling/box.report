4 strips, 4 joints, 1 closed cell

Cell  Area (mm²)  Joints, counterclockwise
1          20000  A B C D

Property                               as drawn  thinned
Area (mm²)                               3600.0   1640.0
Mass (kg/m)                              9.7200   4.4280
Centroid x (mm)                         100.000  100.000
Centroid y (mm)                          50.000   66.463
Shear center x (mm)                     100.000  100.000
Shear center y (mm)                      50.000   70.420
Ixx (mm⁴)                               7007200  3157352
Iyy (mm⁴)                              20003600  7466723
Ixy (mm⁴)                                     0        0
Torsion constant J (mm⁴)               16043200  5807166
Strong axis, from x (°)                   90.00    90.00
Bending stiffness, strong axis (N·m²)   1380248   515204
Bending stiffness, weak axis (N·m²)      483497   217857
Twisting stiffness GJ (N·m²)             417123   150986

           Stress (MPa)  Stress (MPa)  Twist (°/m)  Twist (°/m)  Buckling  Buckling
Load case      as drawn       thinned     as drawn      thinned  as drawn   thinned
sag               47.74        139.12       0.0000       0.0000     0.391     0.950
(limit)          140.00        140.00       1.0000       1.0000     1.000     1.000

       Thick (mm)  Thick (mm)  Stress (MPa)           Stress (MPa)
Wall     as drawn     thinned      as drawn  in case       thinned  in case
floor        6.00        2.00         47.74  sag            135.46  sag
right        6.00        1.50         45.31  sag            139.12  sag
roof         6.00        4.70         47.74  sag             71.68  sag
left         6.00        1.50         45.31  sag            139.12  sag

                              Buckling           Buckling
Panel  Width (mm)  Edges      as drawn  in case   thinned  in case  Walls
1          200.00  both held     0.008  sag         0.223  sag      floor
2          100.00  both held     0.024  sag         0.822  sag      right
3          200.00  both held     0.391  sag         0.950  sag      roof
4          100.00  both held     0.024  sag         0.822  sag      left

Thinned 4 of 4 walls, which saves 54.4% of the mass.
Every load case still meets the stress, twist and buckling limits. Only local buckling is checked.
