2 gaugings from 1.200 m to 2.400 m
rating: Q = 9.5 (h - 0)^1.5

model: slope 0.001, roughness channel 0.03
stage  gauged  modeled  departure  percent
1.200  12.700   12.376     +0.324     +2.6
2.400  34.900   34.919     -0.019     -0.1
mean +1.3%, root mean square 1.9%

model: slope 0.001, roughness channel 0.03
join: at 2.400 m the model's 34.919 is shifted to the rating's 35.322

stage  gauged   curve  departure  percent
1.200  12.700  12.488     +0.212     +1.7
2.400  34.900  35.322     -0.422     -1.2
mean +0.3%, root mean square 1.5%
