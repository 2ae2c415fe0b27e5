offset,elevation,zone,roughness
0,4,a,0.03
5m,0
9,4
