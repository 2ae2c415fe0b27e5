4 gaugings from 0.100 m to 3.000 m
rating: Q = 9.5 (h - 0)^1.5

model: slope 0.001, roughness channel 0.03
stage  gauged  modeled  departure  percent
0.100   0.000    0.224     -0.224   -100.0
1.000   9.300    9.335     -0.035     -0.4
3.000  48.600   48.084     +0.516     +1.1
3.000   0.000   48.084    -48.084   -100.0
mean -49.8%, root mean square 70.7%

model: slope 0.001, roughness channel 0.03
join: at 3.000 m the model's 48.084 is shifted to the rating's 49.363

stage  gauged   curve  departure  percent
0.100   0.000   0.300     -0.300   -100.0
1.000   9.300   9.500     -0.200     -2.1
3.000  48.600  49.363     -0.763     -1.5
3.000   0.000  49.363    -49.363   -100.0
mean -50.9%, root mean square 70.7%
