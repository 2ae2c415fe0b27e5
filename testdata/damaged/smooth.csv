offset,elevation,zone,roughness
0,4,a,0
5,0
9,4
