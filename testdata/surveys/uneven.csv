# A natural section with a bar in its channel, and a hollow behind the right bank.
offset,elevation,zone,roughness
-30,5.5,left,0.08
-12,2.8
0,2.4,channel,0.035
3,0.2
7,1.1
11,-0.3
15,3.0,right,0.05
22,1.9
40,5.2
