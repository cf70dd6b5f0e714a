# A slit 1 mm wide, a rounded corner, and a bead.
joint A 0 0
joint B 57 0
joint B1 58.5 0.4
joint B2 59.6 1.5
joint B3 60 3
joint C 60 40
joint S1 30.5 40
joint S2 29.5 40
joint D 0 40
joint M 20 0
joint bead 20 1.5
strip f1 A M 4
strip f2 M B 4
strip r1 B B1 4
strip r2 B1 B2 4
strip r3 B2 B3 4
strip right B3 C 4
strip t1 C S1 4
strip t2 S2 D 4
strip left D A 4
strip nub M bead 2
