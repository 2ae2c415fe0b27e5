5 gaugings from 0.600 m to 2.900 m
rating: Q = 11.045 (h - 0.024)^1.47397

model: slope 0.001, roughness channel 0.03, plain 0.06
stage  gauged  modeled  departure  percent
2.400  40.100   34.919     +5.181    +14.8
2.900  52.000   45.825     +6.175    +13.5
mean +14.2%, root mean square 14.2%

model: slope 0.0013, roughness channel 0.03, plain 0.08
join: at 2.900 m the model's 52.249 is shifted to the rating's 52.409

stage  gauged   curve  departure  percent
0.600   4.900   4.898     +0.002      0.0
1.100  12.300  12.304     -0.004      0.0
1.800  25.600  25.754     -0.154     -0.6
2.400  40.100  39.551     +0.549     +1.4
2.900  52.000  52.409     -0.409     -0.8
mean 0.0%, root mean square 0.8%
