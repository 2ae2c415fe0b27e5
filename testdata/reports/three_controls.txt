10 gaugings from 0.500 m to 3.400 m
rating: Q = 10.4744 (h - 0.246)^2.1759
above 1.300 m: Q = 16.2964 (h - 0.53)^1.25332
above 2.600 m: Q = 0.689197 (h + 0.55)^3.55152

model: slope 0.001, roughness channel 0.03
stage  gauged  modeled  departure  percent
2.000  26.100   26.741     -0.641     -2.4
2.400  35.900   34.919     +0.981     +2.8
2.800  50.100   43.591     +6.509    +14.9
3.100  68.900   50.366    +18.534    +36.8
3.400  90.400   57.342    +33.058    +57.7
mean +22.0%, root mean square 31.4%

model: slope 0.001, roughness channel 0.03
join: at 3.400 m the model's 57.342 is shifted to the rating's 90.609

stage  gauged   curve  departure  percent
0.500   0.530   0.531     -0.001     -0.2
0.700   1.900   1.879     +0.021     +1.1
0.900   4.100   4.158     -0.058     -1.4
1.300  11.800  11.744     +0.056     +0.5
1.600  17.900  17.739     +0.161     +0.9
2.000  26.100  26.412     -0.312     -1.2
2.400  35.900  35.711     +0.189     +0.5
2.800  50.100  50.472     -0.372     -0.7
3.100  68.900  68.444     +0.456     +0.7
3.400  90.400  90.609     -0.209     -0.2
mean 0.0%, root mean square 0.8%
