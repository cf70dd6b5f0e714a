joint A 0 0
joint B 90 0
joint C 180 0
joint D 180 60
joint E 120 60
joint F 60 52
joint G 0 34.6
joint H 210 0
strip roof-3 F G 2.5
strip floor-2 C B 2.4
strip floor-1 A B 3
strip right C D 2
strip roof-1 D E 2.5
strip roof-2 F E 2.2
strip left G A 2
strip lip H C 2.5
material E 70000
limits stress 110 twist 1 buckling 1.5
case lift shear 1500 4000 at 60 0 moment-x 500 axial -5000
case pull axial 9000
case sag shear 0 -5000 at 200 0 moment-x -800 moment-y 300
