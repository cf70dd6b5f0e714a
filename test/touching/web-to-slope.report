5 strips, 5 joints, 1 closed cell
Warning: joint E touches the metal of strip slope, but isn't joined to it.

Cell  Area (mm²)  Joints, counterclockwise
1         2400.0  A B E B C D

Property                               as drawn  thinned
Area (mm²)                               973.75   973.75
Mass (kg/m)                              2.6291   2.6291
Centroid x (mm)                          47.394   47.394
Centroid y (mm)                          21.692   21.692
Shear center x (mm)                      55.984   55.984
Shear center y (mm)                      23.850   23.850
Ixx (mm⁴)                                371610   371610
Iyy (mm⁴)                                629957   629957
Ixy (mm⁴)                                259320   259320
Torsion constant J (mm⁴)                 351098   351098
Strong axis, from x (°)                  -58.24   -58.24
Bending stiffness, strong axis (N·m²)     54544    54544
Bending stiffness, weak axis (N·m²)       14564    14564
Twisting stiffness GJ (N·m²)             9128.6   9128.6

           Stress (MPa)  Stress (MPa)  Twist (°/m)  Twist (°/m)
Load case      as drawn       thinned     as drawn      thinned
pull              10.27         10.27       0.0000       0.0000
(limit)          100.00        100.00       1.0000       1.0000

       Thick (mm)  Thick (mm)  Stress (MPa)           Stress (MPa)
Wall     as drawn     thinned      as drawn  in case       thinned  in case
f1           3.00        3.00         10.27  pull            10.27  pull
f2           3.00        3.00         10.27  pull            10.27  pull
right        3.00        3.00         10.27  pull            10.27  pull
slope        5.00        5.00         10.27  pull            10.27  pull
web          2.00        2.00         10.27  pull            10.27  pull

The section meets its limits as drawn, but no wall could be thinned.
