10 strips, 11 joints, 0 closed cells

Property                               as drawn
Area (mm²)                               793.64
Mass (kg/m)                              2.1428
Centroid x (mm)                          29.756
Centroid y (mm)                          19.965
Shear center x (mm)                      29.494
Shear center y (mm)                     -26.853
Ixx (mm⁴)                                232544
Iyy (mm⁴)                                427670
Ixy (mm⁴)                                3923.7
Torsion constant J (mm⁴)                 4220.8
Strong axis, from x (°)                  -88.85
Bending stiffness, strong axis (N·m²)     29515
Bending stiffness, weak axis (N·m²)       16040
Twisting stiffness GJ (N·m²)             109.74
