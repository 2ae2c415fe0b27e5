# A channel 10 m wide and 3 m deep, with a floodplain 40 m wide on its right.
offset,elevation,zone,roughness
0,6,channel,0.03
0,0
10,0
10,3,plain,0.06
50,3
50,5
