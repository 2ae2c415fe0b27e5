5 gaugings from 0.700 m to 3.200 m
rating: Q = 4 (h - 0.2)^2
above 2.200 m: Q = 2 (h - 0.2)^3

model: slope 0.001, roughness channel 0.03
stage  gauged  modeled  departure  percent
0.700   1.000    5.331     -4.331    -81.2
1.200   4.000   12.376     -8.376    -67.7
1.700   9.000   21.000    -12.000    -57.1
2.700  31.250   41.381    -10.131    -24.5
3.200  54.000   52.670     +1.330     +2.5
mean -45.6%, root mean square 54.9%

model: slope 0.001, roughness channel 0.03
join: at 3.200 m the model's 52.670 is shifted to the rating's 54.000

stage  gauged   curve  departure  percent
0.700   1.000   1.000      0.000      0.0
1.200   4.000   4.000      0.000      0.0
1.700   9.000   9.000      0.000      0.0
2.700  31.250  31.250      0.000      0.0
3.200  54.000  54.000      0.000      0.0
mean 0.0%, root mean square 0.0%
