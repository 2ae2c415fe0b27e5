offset,elevation,zone,roughness
0,5,channel,0.03
0,0

10,0,wall,0.02
10,3,plain,0.06
#REF!,3
50,5
