2 gaugings from 2.000 m to 2.500 m
rating: Q = 9.5 (h - 0)^1.5

model: slope 0.001, roughness all 0.03
stage  gauged  modeled  departure  percent
2.000  27.200   26.741     +0.459     +1.7
2.500  37.400   37.044     +0.356     +1.0
mean +1.3%, root mean square 1.4%

model: slope 0.001, roughness all 0.03
join: at 2.500 m the model's 37.044 is shifted to the rating's 37.552

stage  gauged   curve  departure  percent
2.000  27.200  26.870     +0.330     +1.2
2.500  37.400  37.552     -0.152     -0.4
mean +0.4%, root mean square 0.9%
