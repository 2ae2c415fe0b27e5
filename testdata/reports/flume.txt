3 gaugings from 1.000 m to 3.000 m
rating: Q = 9.5 (h - 0)^1.5

model: slope 0.001, roughness channel 0.03
stage  gauged  modeled  departure  percent
1.000   9.300    9.335     -0.035     -0.4
2.000  27.200   26.741     +0.459     +1.7
3.000  48.600   48.084     +0.516     +1.1
mean +0.8%, root mean square 1.2%

model: slope 0.001, roughness channel 0.03
join: at 3.000 m the model's 48.084 is shifted to the rating's 49.363

stage  gauged   curve  departure  percent
1.000   9.300   9.500     -0.200     -2.1
2.000  27.200  26.870     +0.330     +1.2
3.000  48.600  49.363     -0.763     -1.5
mean -0.8%, root mean square 1.7%
