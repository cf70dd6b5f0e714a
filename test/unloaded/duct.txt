joint A 0 0
joint B 100 0
joint C 100 50
joint D 0 50
joint M 30 0
joint P 30 12
joint Q 60 20
joint R 26 37
strip	floor-1 A M 2
strip	floor-2 M B 2
strip	right B C 2
strip	roof C D 2
strip	left D A 2
strip	stalk M P 1.5
strip	duct-1 P Q 1.2
strip	duct-2 Q R 1.2
strip	duct-3 R P 1.2
