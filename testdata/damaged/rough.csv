offset,elevation,zone,roughness
0,4,a,10.001
5,0
9,4
