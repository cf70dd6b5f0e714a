joint A 0 0
joint B 100 0
joint C 100 80
joint D 0 80
joint E 50 0
strip floorL A E 3
strip floorR E B 3
strip right B C 3
strip left D A 3
joint F 50 78.5
strip roof C D 3
strip web E F 3
limits stress 110 twist 1.5
case a shear 0 -20000 at 50 0 moment-x -1000
