offset,elevation,zone,roughness
-10000000.1,4,a,0.03
5,0
9,4
