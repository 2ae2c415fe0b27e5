offset,elevation,zone,roughness
0,6,channel,0.03
0,0
10,0
10,4.5
