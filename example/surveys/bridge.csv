# A made-up section, seen looking downstream.
offset,elevation,zone,roughness
0,7.20,left,0.06
14,4.60
48,3.90
60,3.60,channel,0.035
64,1.10
68,0.30
76,0.15
83,0.60
87,1.90
90,3.70,right,0.08
122,4.30
141,7.00
