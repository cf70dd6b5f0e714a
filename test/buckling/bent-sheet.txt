joint A 0 0
joint B 0 40
joint C 70 40
joint D 130 61
strip lip A B 1.5
strip flat B C 1.5
strip slope C D 1.5
limits stress 110 twist 1 buckling 1.5
case push axial -4000
