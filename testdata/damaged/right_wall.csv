offset,elevation,zone,roughness
0,6,channel,0.03
0,0
10,0,wall,0.015
10,3
10,6
