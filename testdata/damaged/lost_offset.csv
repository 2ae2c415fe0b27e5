offset,elevation,zone,roughness
0,6,channel,0.03
0,0
10,0
#REF!,3,plain,0.06
50,3
50,5
