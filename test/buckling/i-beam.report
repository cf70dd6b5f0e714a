5 strips, 6 joints, 0 closed cells

Property                               as drawn  thinned
Area (mm²)                               2040.0   940.00
Mass (kg/m)                              5.5080   2.5380
Centroid x (mm)                           0.000    0.000
Centroid y (mm)                          80.000   87.660
Shear center x (mm)                       0.000    0.000
Shear center y (mm)                      80.000   93.326
Ixx (mm⁴)                               8963240  4254623
Iyy (mm⁴)                                731880   364708
Ixy (mm⁴)                                     0        0
Torsion constant J (mm⁴)                  24480   2588.3
Strong axis, from x (°)                    0.00     0.00
Bending stiffness, strong axis (N·m²)    618464   293569
Bending stiffness, weak axis (N·m²)       50500    25165
Twisting stiffness GJ (N·m²)             636.48   67.297

           Stress (MPa)  Stress (MPa)  Twist (°/m)  Twist (°/m)  Buckling  Buckling
Load case      as drawn       thinned     as drawn      thinned  as drawn   thinned
sag               46.72        107.00       0.0000       0.0000     0.157     0.881
hog               28.14         66.86       0.0000       0.0000     0.065     0.868
(limit)          120.00        120.00       2.0000       2.0000     1.000     1.000

        Thick (mm)  Thick (mm)  Stress (MPa)           Stress (MPa)
Wall      as drawn     thinned      as drawn  in case       thinned  in case
foot-1        6.00        2.50         46.72  sag            105.48  sag
foot-2        6.00        2.50         46.72  sag            105.48  sag
web           6.00        2.50         46.35  sag            107.00  sag
head-1        6.00        3.50         46.72  sag             87.88  sag
head-2        6.00        3.50         46.72  sag             87.88  sag

                              Buckling           Buckling
Panel  Width (mm)  Edges      as drawn  in case   thinned  in case  Walls
1           45.00  one free      0.065  hog         0.868  hog      foot-1
2           45.00  one free      0.065  hog         0.868  hog      foot-2
3          160.00  both held     0.059  hog         0.856  hog      web
4           45.00  one free      0.157  sag         0.881  sag      head-1
5           45.00  one free      0.157  sag         0.881  sag      head-2

Thinned 5 of 5 walls, which saves 53.9% of the mass.
Every load case still meets the stress, twist and buckling limits. Only local buckling is checked.
