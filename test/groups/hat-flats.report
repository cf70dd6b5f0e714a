7 strips, 8 joints, 0 closed cells

Property                               as drawn  thinned
Area (mm²)                               762.00   320.00
Mass (kg/m)                              2.0574  0.86400
Centroid x (mm)                           0.000    0.000
Centroid y (mm)                          28.913   29.700
Shear center x (mm)                       0.000    0.000
Shear center y (mm)                      78.077   78.208
Ixx (mm⁴)                                446684   208521
Iyy (mm⁴)                                874874   358079
Ixy (mm⁴)                                     0        0
Torsion constant J (mm⁴)                 2286.0   198.19
Strong axis, from x (°)                   90.00    90.00
Bending stiffness, strong axis (N·m²)     60366    24707
Bending stiffness, weak axis (N·m²)       30821    14388
Twisting stiffness GJ (N·m²)             59.436   5.1529

           Stress (MPa)  Stress (MPa)  Twist (°/m)  Twist (°/m)  Buckling  Buckling
Load case      as drawn       thinned     as drawn      thinned  as drawn   thinned
sag               52.21        107.98       0.0000       0.0000     0.119     0.872
(limit)          120.00        120.00       0.1000       0.1000     1.000     1.000

        Thick (mm)  Thick (mm)  Stress (MPa)           Stress (MPa)
Wall      as drawn     thinned      as drawn  in case       thinned  in case
lip-l         3.00        1.00         45.42  sag             99.95  sag
foot-l        3.00        1.60         49.05  sag            104.92  sag
side-l        3.00        1.00         49.91  sag            107.98  sag
top           3.00        1.60         52.21  sag            106.83  sag
side-r        3.00        1.00         49.91  sag            107.98  sag
foot-r        3.00        1.60         49.05  sag            104.92  sag
lip-r         3.00        1.00         45.42  sag             99.95  sag

                              Buckling           Buckling
Panel  Width (mm)  Edges      as drawn  in case   thinned  in case  Walls
1           12.00  one free      0.000  sag         0.001  sag      lip-l
2           25.00  both held     0.000  sag         0.001  sag      foot-l
3           60.00  both held     0.028  sag         0.590  sag      side-l
4           60.00  both held     0.119  sag         0.872  sag      top
5           60.00  both held     0.028  sag         0.590  sag      side-r
6           25.00  both held     0.000  sag         0.001  sag      foot-r
7           12.00  one free      0.000  sag         0.001  sag      lip-r

Thinned 7 of 7 walls, which saves 58.0% of the mass.
Every load case still meets the stress, twist and buckling limits. Only local buckling is checked.
