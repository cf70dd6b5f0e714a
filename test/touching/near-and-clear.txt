joint A 0 0
joint B 30 0
joint C 70 0
joint D 100 0
joint E 100 50
joint F 0 50
joint near 30 47.95
joint clear 70 47.8
strip f1 A B 3
strip f2 B C 3
strip f3 C D 3
strip right D E 3
strip roof E F 4
strip left F A 3
strip w1 B near 2
strip w2 C clear 2
