offset,elevation,zone,roughness
0, 4, main, 0.04

4, 0, main, 0.04
8,4,,