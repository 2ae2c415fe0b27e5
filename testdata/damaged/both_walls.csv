offset,elevation,zone,roughness
0,7,left,0.03
0,0,bed,0.03
10,0,right,0.03
10,7
