joint A 0 0
joint B 200 0
joint C 200 100
joint D 0 100
strip floor A B 2.1
strip right B C 1.6
strip roof C D 2.1
strip left D A 1.6
limits stress 140 twist 1 buckling 1
case sag shear 0 -12000 at 100 100 moment-x -6000
