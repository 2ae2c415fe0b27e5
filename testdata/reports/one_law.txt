4 gaugings from 0.700 m to 2.200 m
rating: Q = 4 (h - 0.2)^2

model: slope 0.001, roughness channel 0.03
stage  gauged  modeled  departure  percent
0.700   1.000    5.331     -4.331    -81.2
1.200   4.000   12.376     -8.376    -67.7
1.700   9.000   21.000    -12.000    -57.1
2.200  16.000   30.762    -14.762    -48.0
mean -63.5%, root mean square 64.7%

model: slope 0.001, roughness channel 0.03
join: at 2.200 m the model's 30.762 is shifted to the rating's 16.000

stage  gauged   curve  departure  percent
0.700   1.000   1.000      0.000      0.0
1.200   4.000   4.000      0.000      0.0
1.700   9.000   9.000      0.000      0.0
2.200  16.000  16.000      0.000      0.0
mean 0.0%, root mean square 0.0%
