offset,elevation,zone,roughness
0,4,left bank,0.03
5,0
9,4
