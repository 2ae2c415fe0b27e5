offset,elevation,zone,roughness
0,4,a,0.03
5,-10000.001
9,4
