joint A 0 0
joint B 100 0
joint C 100 50
joint D 0 50
joint E 130 50
joint F -30 50
strip floor A B 4 group faces
strip roof C D 3 group faces
strip left D A 3.5 group sides
strip right B C 3 group sides
strip lip1 C E 3.5 group lips
strip lip2 D F 3 group lips
limits stress 100 twist 1
case pull axial 111000
thinning min 3
