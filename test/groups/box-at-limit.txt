joint A 0 0
joint B 100 0
joint C 100 50
joint D 0 50
strip floor A B 2.3 group all
strip right B C 2.3 group all
strip roof C D 2.3 group all
strip left D A 2.3 group all
limits stress 100 twist 1
case pull axial 69000
