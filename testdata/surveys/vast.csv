# The widest, deepest and smoothest section that the model accepts.
offset,elevation,zone,roughness
-1e7,1e4,all,0.001
-1e7,-1e4
1e7,-1e4
1e7,1e4
