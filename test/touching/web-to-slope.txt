joint A 0 0
joint B 40 0
joint C 80 0
joint D 80 60
joint E 40 26.875
strip f1 A B 3
strip f2 B C 3
strip right C D 3
strip slope D A 5
strip web B E 2
thinning min 5
limits stress 100 twist 1
case pull axial 10000
