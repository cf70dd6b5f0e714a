joint A -55 12
joint B -55 0
joint C -30 0
joint D -30 60
joint E 30 60
joint F 30 0
joint G 55 0
joint H 55 12
strip lip-l A B 3
strip foot-l B C 3 group flats min 1.2
strip side-l C D 3
strip top D E 3 min 1.2 group flats
strip side-r E F 3
strip foot-r F G 3 group flats min 1.2
strip lip-r G H 3
limits stress 120 twist 0.1 buckling 1.5
case sag shear 0 -3000 at 0 0 moment-x -700
