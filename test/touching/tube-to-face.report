4 strips, 5 joints, 0 closed cells
Warning: joint E touches the metal of strip floor, but isn't joined to it.

Property                               as drawn
Area (mm²)                               895.50
Mass (kg/m)                              2.4179
Centroid x (mm)                          50.251
Centroid y (mm)                          25.122
Shear center x (mm)                     137.141
Shear center y (mm)                      53.901
Ixx (mm⁴)                                435290
Iyy (mm⁴)                               1238915
Ixy (mm⁴)                               -5483.7
Torsion constant J (mm⁴)                 2686.5
Strong axis, from x (°)                   89.61
Bending stiffness, strong axis (N·m²)     85488
Bending stiffness, weak axis (N·m²)       30032
Twisting stiffness GJ (N·m²)             69.849
