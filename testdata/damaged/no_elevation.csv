offset,elevation,zone,roughness
0,4,a,0.03
5,
9,4
