3 strips, 4 joints, 0 closed cells

Property                               as drawn
Area (mm²)                               260.35
Mass (kg/m)                             0.70295
Centroid x (mm)                          50.740
Centroid y (mm)                          39.236
Shear center x (mm)                       0.262
Shear center y (mm)                      31.474
Ixx (mm⁴)                                 45901
Iyy (mm⁴)                                483360
Ixy (mm⁴)                                120214
Torsion constant J (mm⁴)                 195.26
Strong axis, from x (°)                  -75.60
Bending stiffness, strong axis (N·m²)     35481
Bending stiffness, weak axis (N·m²)      1037.9
Twisting stiffness GJ (N·m²)             5.0769

           Stress (MPa)  Twist (°/m)  Buckling
Load case      as drawn     as drawn  as drawn
push              15.36       0.0000     1.568
(limit)          110.00       1.0000     1.000

       Thick (mm)  Stress (MPa)
Wall     as drawn      as drawn  in case
lip          1.50         15.36  push
flat         1.50         15.36  push
slope        1.50         15.36  push

                              Buckling
Panel  Width (mm)  Edges      as drawn  in case  Walls
1           40.00  one free      0.621  push     lip
2           70.00  both held     0.202  push     flat
3           63.57  one free      1.568  push     slope

Case push takes panel 3 to 1.5682 times its buckling limit.
The section fails as drawn, so no wall was thinned.
