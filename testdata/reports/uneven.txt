3 gaugings from 0.700 m to 2.200 m
rating: Q = 6.0317 (h - 0.2)^2

model: slope 0.001, roughness channel 0.03
stage  gauged  modeled  departure  percent
0.700   1.520    5.331     -3.811    -71.5
1.200   6.050   12.376     -6.326    -51.1
2.200  24.100   30.762     -6.662    -21.7
mean -48.1%, root mean square 52.3%

model: slope 0.001, roughness channel 0.03
join: at 2.200 m the model's 30.762 is shifted to the rating's 24.127

stage  gauged   curve  departure  percent
0.700   1.520   1.508     +0.012     +0.8
1.200   6.050   6.032     +0.018     +0.3
2.200  24.100  24.127     -0.027     -0.1
mean +0.3%, root mean square 0.5%
