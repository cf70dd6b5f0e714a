7 strips, 6 joints, 2 closed cells

Cell  Area (mm²)  Joints, counterclockwise
1         1750.0  A E F D
2         3250.0  E B C F

Property                               as drawn  thinned
Area (mm²)                               1000.0   700.00
Mass (kg/m)                              2.7000   1.8900
Centroid x (mm)                          48.500   47.857
Centroid y (mm)                          25.000   25.000
Shear center x (mm)                      46.664   46.607
Shear center y (mm)                      25.000   25.000
Ixx (mm⁴)                                458783   295931
Iyy (mm⁴)                               1270508   919434
Ixy (mm⁴)                                     0        0
Torsion constant J (mm⁴)                1007935   658255
Strong axis, from x (°)                   90.00    90.00
Bending stiffness, strong axis (N·m²)     87665    63441
Bending stiffness, weak axis (N·m²)       31656    20419
Twisting stiffness GJ (N·m²)              26206    17115

Shear flow (N/mm) in case hanging
                      Start    Middle       End    Start   Middle      End
Wall     Positive  as drawn  as drawn  as drawn  thinned  thinned  thinned
floor-1  A → E       -11.06    -28.22    -45.39   -16.33   -32.29   -48.26
floor-2  E → B       -17.98    -49.86    -81.74   -18.45   -48.10   -77.75
right    B → C       -81.74    -94.00    -81.74   -77.75   -92.96   -77.75
roof-2   C → F       -81.74    -49.86    -17.98   -77.75   -48.10   -18.45
roof-1   F → D       -45.39    -28.22    -11.06   -48.26   -32.29   -16.33
left     D → A       -11.06      1.20    -11.06   -16.33    -1.12   -16.33
web      E → F       -27.41    -35.58    -27.41   -29.81   -42.49   -29.81

Shear flow (N/mm) in case side
                      Start    Middle       End    Start   Middle      End
Wall     Positive  as drawn  as drawn  as drawn  thinned  thinned  thinned
floor-1  A → E        -1.59      4.98      8.66    -0.57     4.79     7.75
floor-2  E → B         9.37      8.52     -2.30     9.13     8.27    -0.86
right    B → C        -2.30    -14.46    -26.62    -0.86   -14.48   -28.09
roof-2   C → F       -26.62    -37.44    -38.28   -28.09   -37.22   -38.08
roof-1   F → D       -34.74    -31.06    -24.49   -33.87   -30.91   -25.55
left     D → A       -24.49    -13.04     -1.59   -25.55   -13.06    -0.57
web      E → F        -0.71      1.42      3.54    -1.38     1.42     4.21

           Stress (MPa)  Stress (MPa)  Twist (°/m)  Twist (°/m)
Load case      as drawn       thinned     as drawn      thinned
hanging           67.69        104.00      -0.9620      -1.4742
side              43.06         59.60      -0.3061      -0.4687
(limit)          110.00        110.00       1.5000       1.5000

         Thick (mm)  Thick (mm)  Stress (MPa)           Stress (MPa)
Wall       as drawn     thinned      as drawn  in case       thinned  in case
floor-1        3.00        1.80         54.28  hanging         85.19  hanging
floor-2        3.00        1.80         67.69  hanging        104.00  hanging
right          3.00        2.40         65.93  hanging         89.64  hanging
roof-2         3.00        1.80         67.69  hanging        104.00  hanging
roof-1         3.00        1.80         54.28  hanging         85.19  hanging
left           3.00        2.40         44.44  hanging         69.13  hanging
web            2.00        2.00         50.38  hanging         73.21  hanging

Thinned 6 of 7 walls, which saves 30.0% of the mass.
Every load case still meets the stress and twist limits. Buckling isn't checked.
