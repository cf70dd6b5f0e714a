3 strips, 4 joints, 0 closed cells

Property                               as drawn
Area (mm²)                               510.00
Mass (kg/m)                              1.3770
Centroid x (mm)                          15.882
Centroid y (mm)                          79.412
Shear center x (mm)                     -23.031
Shear center y (mm)                      79.587
Ixx (mm⁴)                               1958942
Iyy (mm⁴)                                195404
Ixy (mm⁴)                                 31765
Torsion constant J (mm⁴)                 677.30
Strong axis, from x (°)                   -1.03
Bending stiffness, strong axis (N·m²)    135206
Bending stiffness, weak axis (N·m²)       13443
Twisting stiffness GJ (N·m²)             17.610

           Stress (MPa)  Twist (°/m)  Buckling
Load case      as drawn     as drawn  as drawn
crush             77.62      39.0436     0.520
light              4.48       0.0000     0.102
sag              108.11       6.7631     2.452
(limit)          100.00       5.0000     1.000

      Thick (mm)  Stress (MPa)
Wall    as drawn      as drawn  in case
foot        2.00        108.11  sag
web         1.60         95.02  sag
head        2.50         92.78  sag

                              Buckling
Panel  Width (mm)  Edges      as drawn  in case  Walls
1           60.00  one free      0.501  crush    foot
2          150.00  both held     0.643  sag      web
3           60.00  one free      2.452  sag      head

Case crush twists the beam by 39.044 °/m, which is over the limit.
Case sag stresses wall foot to 108.11 MPa, which is over the limit.
Case sag twists the beam by 6.7631 °/m, which is over the limit.
Case sag takes panel 3 to 2.4523 times its buckling limit.
The section fails as drawn, so no wall was thinned.
