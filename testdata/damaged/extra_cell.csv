offset,elevation,zone,roughness
0,4,a,0.03,x
5,0
9,4
