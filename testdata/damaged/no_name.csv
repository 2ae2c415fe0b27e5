offset,elevation,zone,roughness
0,4,a,0.03
5,0,,0.05
9,4
