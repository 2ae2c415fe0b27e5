elevation,offset,zone,roughness
4,0,a,0.03
