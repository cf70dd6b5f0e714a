joint A 0 60
joint B 0 0
joint C 40 0
strip leg A B 4 group all
strip foot B C 3.175 group all
limits stress 100 twist 1
case pull axial 31500
