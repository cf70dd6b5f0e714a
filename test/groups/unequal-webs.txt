joint A 0 0
joint B 100 0
joint C 100 50
joint D 0 50
strip floor A B 3 group faces
strip right B C 3 min 2.5 group webs
strip roof C D 3 group faces
strip left D A 2 group webs
limits stress 100 twist 1
case pull axial 60000
