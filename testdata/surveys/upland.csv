# High above its datum, with its lower end on the left, and the roughest ground that's accepted.
offset,elevation,zone,roughness
0,314.007,all,10
3,312.5
5,312.407
9,316
