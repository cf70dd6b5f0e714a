19 strips, 14 joints, 6 closed cells

Cell  Area (mm²)  Joints, counterclockwise
1         3000.0  t0 b0 b1 t1
2         3000.0  t1 b1 b2 t2
3         3000.0  t2 b2 b3 t3
4         3000.0  t3 b3 b4 t4
5         3000.0  t4 b4 b5 t5
6         3000.0  t5 b5 b6 t6

Property                               as drawn   thinned
Area (mm²)                               3210.0    2401.0
Mass (kg/m)                              8.6670    6.4827
Centroid x (mm)                         180.000   180.000
Centroid y (mm)                          25.000    25.000
Shear center x (mm)                     180.000   180.000
Shear center y (mm)                      25.000    25.000
Ixx (mm⁴)                               1570370   1341525
Iyy (mm⁴)                              38448788  27316839
Ixy (mm⁴)                                     0         0
Torsion constant J (mm⁴)                4840073   3967597
Strong axis, from x (°)                   90.00     90.00
Bending stiffness, strong axis (N·m²)   2652966   1884862
Bending stiffness, weak axis (N·m²)      108356     92565
Twisting stiffness GJ (N·m²)             125842    103158

           Stress (MPa)  Stress (MPa)  Twist (°/m)  Twist (°/m)  Buckling  Buckling
Load case      as drawn       thinned     as drawn      thinned  as drawn   thinned
mid               85.77        117.29       0.0000       0.0000     0.194     0.460
edge              65.74        110.74       0.8195       0.9998     0.129     0.546
edge2             65.74        110.74      -0.8195      -0.9998     0.129     0.546
(limit)          120.00        120.00       1.0000       1.0000     1.000     1.000

        Thick (mm)  Thick (mm)  Stress (MPa)           Stress (MPa)
Wall      as drawn     thinned      as drawn  in case       thinned  in case
web0          3.00        1.10         81.07  mid            110.74  edge
web1          3.00        1.10         82.73  mid            113.56  mid
web2          3.00        1.10         83.21  mid            116.51  mid
web3          3.00        1.10         83.30  mid            117.29  mid
web4          3.00        1.10         83.21  mid            116.51  mid
web5          3.00        1.10         82.73  mid            113.56  mid
web6          3.00        1.10         81.07  mid            110.74  edge2
floor0        3.00        2.80         85.77  mid            100.44  mid
roof0         3.00        2.80         85.77  mid            100.44  mid
floor1        3.00        2.80         85.39  mid             99.79  mid
roof1         3.00        2.80         85.39  mid             99.79  mid
floor2        3.00        2.80         85.30  mid             99.54  mid
roof2         3.00        2.80         85.30  mid             99.54  mid
floor3        3.00        2.80         85.30  mid             99.54  mid
roof3         3.00        2.80         85.30  mid             99.54  mid
floor4        3.00        2.80         85.39  mid             99.79  mid
roof4         3.00        2.80         85.39  mid             99.79  mid
floor5        3.00        2.80         85.77  mid            100.44  mid
roof5         3.00        2.80         85.77  mid            100.44  mid

                              Buckling           Buckling
Panel  Width (mm)  Edges      as drawn  in case   thinned  in case  Walls
1           50.00  both held     0.031  edge        0.546  edge     web0
2           50.00  both held     0.030  mid         0.430  mid      web1
3           50.00  both held     0.031  mid         0.454  mid      web2
4           50.00  both held     0.031  mid         0.460  mid      web3
5           50.00  both held     0.031  mid         0.454  mid      web4
6           50.00  both held     0.030  mid         0.430  mid      web5
7           50.00  both held     0.031  edge2       0.546  edge2    web6
8           60.00  both held     0.010  edge        0.012  edge     floor0
9           60.00  both held     0.194  mid         0.261  mid      roof0
10          60.00  both held     0.013  edge        0.016  edge     floor1
11          60.00  both held     0.193  mid         0.260  mid      roof1
12          60.00  both held     0.014  edge        0.018  edge     floor2
13          60.00  both held     0.193  mid         0.260  mid      roof2
14          60.00  both held     0.014  edge2       0.018  edge2    floor3
15          60.00  both held     0.193  mid         0.260  mid      roof3
16          60.00  both held     0.013  edge2       0.016  edge2    floor4
17          60.00  both held     0.193  mid         0.260  mid      roof4
18          60.00  both held     0.010  edge2       0.012  edge2    floor5
19          60.00  both held     0.194  mid         0.261  mid      roof5

Thinned 19 of 19 walls, which saves 25.2% of the mass.
Every load case still meets the stress, twist and buckling limits. Only local buckling is checked.
