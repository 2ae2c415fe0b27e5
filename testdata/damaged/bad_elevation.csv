offset,elevation,zone,roughness
0,4,a,0.03
5,nan
9,4
