joint A 0 0
joint B 100 0
joint C 100 50
joint D 0 50
joint E 0 1.5
strip floor A B 3
strip right B C 3
strip roof C D 3
strip left D E 3
