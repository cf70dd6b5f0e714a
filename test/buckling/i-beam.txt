joint A -45 0
joint B 0 0
joint C 45 0
joint D -45 160
joint E 0 160
joint F 45 160
strip foot-1 A B 6
strip foot-2 B C 6
strip web B E 6
strip head-1 D E 6
strip head-2 E F 6
thinning min 1.5 step 0.25
limits stress 120 twist 2 buckling 1.65
case sag shear 0 -9000 at 0 160 moment-x -5000
case hog shear 0 14000 at 0 160 moment-x 2000
