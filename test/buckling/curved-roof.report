8 strips, 8 joints, 1 closed cell

Cell  Area (mm²)  Joints, counterclockwise
1         9558.0  F G A B C D E

Property                               as drawn
Area (mm²)                               1189.5
Mass (kg/m)                              3.2118
Centroid x (mm)                          98.109
Centroid y (mm)                          23.553
Shear center x (mm)                     100.924
Shear center y (mm)                      28.398
Ixx (mm⁴)                                767370
Iyy (mm⁴)                               4833121
Ixy (mm⁴)                                142190
Torsion constant J (mm⁴)                1912658
Strong axis, from x (°)                  -88.00
Bending stiffness, strong axis (N·m²)    338666
Bending stiffness, weak axis (N·m²)       53368
Twisting stiffness GJ (N·m²)              49729

           Stress (MPa)  Twist (°/m)  Buckling
Load case      as drawn     as drawn  as drawn
lift              37.97      -0.1395     0.844
pull               7.57       0.0000     0.000
sag               71.65      -0.5708     0.818
(limit)          110.00       1.0000     1.000

         Thick (mm)  Stress (MPa)
Wall       as drawn      as drawn  in case
roof-3         2.50         29.82  sag
floor-2        2.40         48.42  sag
floor-1        3.00         30.16  sag
right          2.00         71.65  sag
roof-1         2.50         63.37  sag
roof-2         2.20         47.90  sag
left           2.00         37.97  lift
lip            2.50         24.43  sag

                              Buckling
Panel  Width (mm)  Edges      as drawn  in case  Walls
1           62.47  both held     0.074  sag      roof-3
2          180.00  both held     0.844  lift     floor-2 floor-1
3           60.00  both held     0.180  sag      right
4          120.53  both held     0.818  sag      roof-1 roof-2
5           34.60  both held     0.035  lift     left
6           30.00  one free      0.177  lift     lip
