name,instrument
Snap,Mosquito clamp
SU2702,Mosquito clamp
Needle driver,Needle holder
40117,Bone saw
