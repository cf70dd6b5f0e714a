joint A 60 0
joint B 0 0
joint C 0 150
joint D 60 150
strip foot A B 2
strip web B C 1.6
strip head C D 2.5
limits stress 100 twist 5 buckling 1.25
case crush axial -6000 torque 12
case light moment-x -100
case sag moment-x -2400 shear 0 -700 at -26 0
