joint A 0 0
joint B 100 0
joint C 100 50
joint D 0 50
strip floor A B 3 group all
strip right B C 3 group all
strip roof C D 3 group all
strip left D A 3 group all
limits stress 83 twist 1.5
case hanging shear 0 -6000 at 120 0 moment-x -800 axial 9000
