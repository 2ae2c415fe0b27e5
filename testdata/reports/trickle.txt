4 gaugings from 0.100 m to 0.900 m
rating: Q = 1.4 (h - 0)^2.5
above 0.150 m: Q = 12.1999 (h - 0.14)^1.5

model: slope 0.001, roughness channel 0.03
stage  gauged  modeled  departure  percent
0.100   0.004    0.224     -0.220    -98.0
0.150   0.012    0.438     -0.426    -97.2
0.400   1.580    2.175     -0.595    -27.4
0.900   8.200    7.919     +0.281     +3.5
mean -54.8%, root mean square 70.4%

model: slope 0.001, roughness channel 0.03
join: at 0.900 m the model's 7.919 is shifted to the rating's 8.083

stage  gauged  curve  departure  percent
0.100   0.004  0.004      0.000    +10.0
0.150   0.012  0.012      0.000     +1.7
0.400   1.580  1.617     -0.037     -2.3
0.900   8.200  8.083     +0.117     +1.4
mean +2.7%, root mean square 5.2%
