joint b0 0 0
joint t0 0 50
strip web0 b0 t0 3 group webs
joint b1 60 0
joint t1 60 50
strip web1 b1 t1 3 group webs
joint b2 120 0
joint t2 120 50
strip web2 b2 t2 3 group webs
joint b3 180 0
joint t3 180 50
strip web3 b3 t3 3 group webs
joint b4 240 0
joint t4 240 50
strip web4 b4 t4 3 group webs
joint b5 300 0
joint t5 300 50
strip web5 b5 t5 3 group webs
joint b6 360 0
joint t6 360 50
strip web6 b6 t6 3 group webs
strip floor0 b0 b1 3 group faces
strip roof0 t0 t1 3 group faces
strip floor1 b1 b2 3 group faces
strip roof1 t1 t2 3 group faces
strip floor2 b2 b3 3 group faces
strip roof2 t2 t3 3 group faces
strip floor3 b3 b4 3 group faces
strip roof3 t3 t4 3 group faces
strip floor4 b4 b5 3 group faces
strip roof4 t4 t5 3 group faces
strip floor5 b5 b6 3 group faces
strip roof5 t5 t6 3 group faces
limits stress 120 twist 1 buckling 1.5
case mid shear 0 -15000 at 180 0 moment-x -5000
case edge shear 0 -10000 at 0 0 moment-x -3000
case edge2 shear 0 -10000 at 360 0 moment-x -3000
