# flume.csv with its right wall leaning back by a millimeter, in a zone of its own.
offset,elevation,zone,roughness
0,6,channel,0.03
0,0
10,0,bank,0.03
10.001,6
