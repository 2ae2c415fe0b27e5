3 gaugings from 2.100 m to 2.200 m
rating: Q = 4 (h - 0.2)^2

model: slope 0.001, roughness channel 0.03
stage  gauged  modeled  departure  percent
2.100  14.440   28.733    -14.293    -49.7
2.150  15.210   29.743    -14.533    -48.9
2.200  16.000   30.762    -14.762    -48.0
mean -48.9%, root mean square 48.9%

model: slope 0.001, roughness channel 0.03
join: at 2.200 m the model's 30.762 is shifted to the rating's 16.000

stage  gauged   curve  departure  percent
2.100  14.440  14.440      0.000      0.0
2.150  15.210  15.210      0.000      0.0
2.200  16.000  16.000      0.000      0.0
mean 0.0%, root mean square 0.0%
