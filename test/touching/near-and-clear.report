8 strips, 8 joints, 1 closed cell
Warning: joint near touches the metal of strip roof, but isn't joined to it.

Cell  Area (mm²)  Joints, counterclockwise
1         5000.0  A B near B C clear C D E F

Property                               as drawn
Area (mm²)                               1191.5
Mass (kg/m)                              3.2170
Centroid x (mm)                          49.995
Centroid y (mm)                          26.927
Shear center x (mm)                      49.991
Shear center y (mm)                      28.212
Ixx (mm⁴)                                533125
Iyy (mm⁴)                               1410222
Ixy (mm⁴)                               -125.69
Torsion constant J (mm⁴)                1095098
Strong axis, from x (°)                   89.99
Bending stiffness, strong axis (N·m²)     97305
Bending stiffness, weak axis (N·m²)       36786
Twisting stiffness GJ (N·m²)              28473
