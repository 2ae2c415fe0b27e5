# compound.csv with its floodplain 2 m lower, behind a thin levee whose crest is at 3 m.
offset,elevation,zone,roughness
0,6,channel,0.03
0,0
10,0
10,3,plain,0.06
10,1
50,1
50,5
