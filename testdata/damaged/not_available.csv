# Surveyed in May.
offset,elevation,zone,roughness
0,6,channel,0.03
0,0,,
10,0,,
 #N/A ,2,,
12,6,,
