offset,elevation,zone,roughness
0,4
5,0
9,4
