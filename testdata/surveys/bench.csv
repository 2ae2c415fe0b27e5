# The ground of compound.csv as one zone, whose discharge drops when the plain is first wetted.
offset,elevation,zone,roughness
0,6,all,0.03
0,0
10,0
10,3
50,3
50,5
