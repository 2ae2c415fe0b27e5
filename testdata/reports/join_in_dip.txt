3 gaugings from 1.000 m to 3.001 m
rating: Q = 9.5 (h - 0)^1.5

model: slope 0.001, roughness all 0.03
stage  gauged  modeled  departure  percent
1.000   9.000    9.335     -0.335     -3.6
2.000  27.000   26.741     +0.259     +1.0
3.001  48.000   20.916    +27.084   +129.5
mean +42.3%, root mean square 74.8%

model: slope 0.001, roughness all 0.03
join: at 3.001 m the model's 20.916 is shifted to the rating's 49.388

stage  gauged   curve  departure  percent
1.000   9.000   9.500     -0.500     -5.3
2.000  27.000  26.870     +0.130     +0.5
3.001  48.000  49.388     -1.388     -2.8
mean -2.5%, root mean square 3.5%
