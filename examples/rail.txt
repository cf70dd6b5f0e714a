# A rail with two cells, and a lip that a load hangs from.
#
#   F-------E-----------D
#   |       |           |
#   A-------B-----------C----G

joint A 0 0
joint B 40 0
joint C 100 0
joint D 100 50
joint E 40 50
joint F 0 50
joint G 125 0

strip floor-1 A B 3
strip floor-2 B C 3
strip right   C D 3
strip roof-2  D E 3
strip roof-1  E F 3
strip left    F A 3
strip web     B E 3
strip lip     C G 4 min 3

limits stress 110 twist 1.5
thinning min 1.2 step 0.1

case hanging shear 0 -6000 at 120 0 moment-x -1100
case side    shear 4000 0 at 0 50 moment-y 900 axial 5000
