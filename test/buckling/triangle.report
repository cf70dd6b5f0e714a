4 strips, 4 joints, 1 closed cell

Cell  Area (mm²)  Joints, counterclockwise
1         4800.0  A M B C

Property                               as drawn  thinned
Area (mm²)                               1440.0   672.00
Mass (kg/m)                              3.8880   1.8144
Centroid x (mm)                          80.000   80.000
Centroid y (mm)                          16.667   14.286
Shear center x (mm)                      80.000   80.000
Shear center y (mm)                      26.660   22.068
Ixx (mm⁴)                                561536   247043
Iyy (mm⁴)                               3072384  1433625
Ixy (mm⁴)                                     0        0
Torsion constant J (mm⁴)                1031680   466938
Strong axis, from x (°)                   90.00    90.00
Bending stiffness, strong axis (N·m²)    211994    98920
Bending stiffness, weak axis (N·m²)       38746    17046
Twisting stiffness GJ (N·m²)              26824    12140

           Stress (MPa)  Stress (MPa)  Twist (°/m)  Twist (°/m)  Buckling  Buckling
Load case      as drawn       thinned     as drawn      thinned  as drawn   thinned
wring             30.89         71.10       1.2816       2.8317     0.150     0.919
(limit)          100.00        100.00       3.0000       3.0000     1.000     1.000

        Thick (mm)  Thick (mm)  Stress (MPa)           Stress (MPa)
Wall      as drawn     thinned      as drawn  in case       thinned  in case
base-1        4.00        2.20         30.89  wring           54.01  wring
base-2        4.00        2.20         30.89  wring           54.01  wring
right         4.00        1.60         30.89  wring           71.10  wring
left          4.00        1.60         30.89  wring           71.10  wring

                              Buckling           Buckling
Panel  Width (mm)  Edges      as drawn  in case   thinned  in case  Walls
1          160.00  both held     0.150  wring       0.905  wring    base-1 base-2
2          100.00  both held     0.058  wring       0.919  wring    right
3          100.00  both held     0.058  wring       0.919  wring    left

Thinned 4 of 4 walls, which saves 53.3% of the mass.
Every load case still meets the stress, twist and buckling limits. Only local buckling is checked.
