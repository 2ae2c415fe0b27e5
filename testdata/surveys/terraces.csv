# One zone with three terraces, whose discharge drops at each. The second comes before the
# discharge has recovered from the first, and the third comes after.
offset,elevation,zone,roughness
0,5,all,0.03
0,0
5,0
5,2
45,2
45,2.1
145,2.1
145,3.5
945,3.5
945,5
