joint A 0 0
joint B 100 0
joint C 100 50
joint D 0 50
joint E 35 0
joint F 35 50
strip floor-1 A E 3 group faces
strip floor-2 E B 3 group faces
strip right B C 3 min 2.4 group sides
strip roof-2 C F 3 group faces
strip roof-1 F D 3 group faces
strip left D A 3 group sides
strip web E F 2 min 2
limits stress 110 twist 1.5
case hanging shear 0 -6000 at 120 0 moment-x -800
case side shear 4000 0 at 0 60 moment-y 900 axial 5000
