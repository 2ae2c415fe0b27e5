offset,elevation,zone,roughness
0,10000.001,a,0.03
5,0
9,4
