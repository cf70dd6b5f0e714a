joint A 0 0
joint M 60 0
joint B 160 0
joint C 80 60
strip base-1 A M 4
strip base-2 M B 4
strip right B C 4
strip left C A 4
limits buckling 2 stress 100 twist 3
case wring torque 600
