joint apex 30 28.5
joint A 0 0
joint B 10 0
joint C 50 0
joint D 70 0
joint E 100 0
joint F 100 30
joint G 0 30
joint tip 70 29.97
strip f1 A B 3
strip f2 B C 3
strip f3 C D 3
strip f4 D E 3
strip right E F 3
strip roof F G 3
strip left G A 3
strip up B apex 2
strip down apex C 2
strip web D tip 2
