#flume
# Is the bed level?
offset,elevation,zone,roughness
0,6,channel,0.03
0,0
#5,-1
#5,-1,doubtful!
10,0
10,6
