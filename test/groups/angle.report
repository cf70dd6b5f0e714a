2 strips, 3 joints, 0 closed cells

Property                               as drawn  thinned
Area (mm²)                               367.00   317.50
Mass (kg/m)                             0.99090  0.85725
Centroid x (mm)                           6.921    8.000
Centroid y (mm)                          19.619   18.000
Shear center x (mm)                      -0.075   -0.030
Shear center y (mm)                       0.264    0.130
Ixx (mm⁴)                                146853   125837
Iyy (mm⁴)                                 50474    47573
Ixy (mm⁴)                                -49831   -45720
Torsion constant J (mm⁴)                 1706.7   1066.9
Strong axis, from x (°)                   22.98    24.72
Bending stiffness, strong axis (N·m²)     11591    10135
Bending stiffness, weak axis (N·m²)      2024.7   1830.2
Twisting stiffness GJ (N·m²)             44.375   27.739

           Stress (MPa)  Stress (MPa)  Twist (°/m)  Twist (°/m)
Load case      as drawn       thinned     as drawn      thinned
pull              85.83         99.21       0.0000       0.0000
(limit)          100.00        100.00       1.0000       1.0000

      Thick (mm)  Thick (mm)  Stress (MPa)           Stress (MPa)
Wall    as drawn     thinned      as drawn  in case       thinned  in case
leg         4.00       3.175         85.83  pull            99.21  pull
foot       3.175       3.175         85.83  pull            99.21  pull

Thinned 1 of 2 walls, which saves 13.5% of the mass.
Every load case still meets the stress and twist limits. Buckling isn't checked.
