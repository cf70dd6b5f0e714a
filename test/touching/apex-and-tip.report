10 strips, 9 joints, 2 closed cells
Warning: joint apex touches the metal of strip roof, but isn't joined to it.
Warning: joint tip is only 0.030 mm from strip roof, but isn't joined to it.

Cell  Area (mm²)  Joints, counterclockwise
1         2430.0  A B apex C D tip D E F G
2         570.00  B C apex

Property                               as drawn
Area (mm²)                               979.21
Mass (kg/m)                              2.6439
Centroid x (mm)                          48.380
Centroid y (mm)                          14.892
Shear center x (mm)                      49.810
Shear center y (mm)                      15.032
Ixx (mm⁴)                                162946
Iyy (mm⁴)                               1045868
Ixy (mm⁴)                                1900.4
Torsion constant J (mm⁴)                 419011
Strong axis, from x (°)                  -89.88
Bending stiffness, strong axis (N·m²)     72165
Bending stiffness, weak axis (N·m²)       11243
Twisting stiffness GJ (N·m²)              10894
