7 gaugings from 0.260 m to 3.500 m
rating: Q = 13.4442 (h - 0.128)^1.63913
above 3.170 m: Q = 199.628 (h - 2.996)^0.5

model: slope 0.001, roughness channel 0.03
stage   gauged  modeled  departure  percent
2.820   56.300   44.035    +12.265    +27.9
3.080   82.400   49.908    +32.492    +65.1
3.170   96.000   51.977    +44.023    +84.7
3.300  112.000   54.996    +57.004   +103.7
3.500  140.000   59.707    +80.293   +134.5
mean +83.2%, root mean square 90.6%

model: slope 0.001, roughness channel 0.03
join: at 3.500 m the model's 59.707 is shifted to the rating's 141.722

stage   gauged    curve  departure  percent
0.260    0.469    0.486     -0.017     -3.5
0.290    0.713    0.680     +0.033     +4.9
2.820   56.300   68.153    -11.853    -17.4
3.080   82.400   79.271     +3.129     +3.9
3.170   96.000   83.271    +12.729    +15.3
3.300  112.000  110.067     +1.933     +1.8
3.500  140.000  141.722     -1.722     -1.2
mean +0.5%, root mean square 9.2%
