9 strips, 8 joints, 2 closed cells

Cell  Area (mm²)  Joints, counterclockwise
1         4609.0  A M P R Q P M B C D
2         391.00  P Q R

Property                               as drawn
Area (mm²)                               731.26
Mass (kg/m)                              1.9744
Centroid x (mm)                          47.902
Centroid y (mm)                          24.271
Shear center x (mm)                      49.709
Shear center y (mm)                      24.718
Ixx (mm⁴)                                304598
Iyy (mm⁴)                                862491
Ixy (mm⁴)                                4911.9
Torsion constant J (mm⁴)                 675310
Strong axis, from x (°)                  -89.50
Bending stiffness, strong axis (N·m²)     59515
Bending stiffness, weak axis (N·m²)       21014
Twisting stiffness GJ (N·m²)              17558
