offset,elevation,zone,roughness
0,4,a,0.03
3,0,b,0.03
5,0,a,0.03
9,4
