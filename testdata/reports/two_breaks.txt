11 gaugings from 0.520 m to 4.200 m
rating: Q = 15.0571 (h - 0.214)^1.84155
above 2.900 m: Q = 116.659 (h - 2.266)^0.5
above 3.400 m: Q = 0.000111772 (h + 4.6)^6.69467

model: slope 0.001, roughness channel 0.03
stage   gauged  modeled  departure  percent
4.200  236.000   76.751   +159.249   +207.5
mean +207.5%, root mean square 207.5%

model: slope 0.001, roughness channel 0.03
join: at 4.200 m the model's 76.751 is shifted to the rating's 235.144

stage   gauged    curve  departure  percent
0.520    1.710    1.701     +0.009     +0.5
0.780    5.210    5.279     -0.069     -1.3
1.050   10.700   10.826     -0.126     -1.2
1.410   21.600   20.936     +0.664     +3.2
1.860   37.200   37.697     -0.497     -1.3
2.340   61.500   60.390     +1.110     +1.8
2.815   86.100   87.547     -1.447     -1.7
3.260  118.000  116.308     +1.692     +1.5
3.300  117.000  118.625     -1.625     -1.4
3.800  171.000  172.218     -1.218     -0.7
4.200  236.000  235.144     +0.856     +0.4
mean 0.0%, root mean square 1.5%
