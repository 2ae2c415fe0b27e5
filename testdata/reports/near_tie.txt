5 gaugings from 0.260 m to 3.170 m
rating: Q = 13.4442 (h - 0.128)^1.63913

model: slope 0.001, roughness channel 0.03
stage  gauged  modeled  departure  percent
0.260   0.469    1.079     -0.610    -56.5
0.290   0.713    1.290     -0.577    -44.7
2.820  56.300   44.035    +12.265    +27.9
3.080  82.400   49.908    +32.492    +65.1
3.170  96.000   51.977    +44.023    +84.7
mean +15.3%, root mean square 59.0%

model: slope 0.001, roughness channel 0.03
join: at 3.170 m the model's 51.977 is shifted to the rating's 83.271

stage  gauged   curve  departure  percent
0.260   0.469   0.486     -0.017     -3.5
0.290   0.713   0.680     +0.033     +4.9
2.820  56.300  68.153    -11.853    -17.4
3.080  82.400  79.271     +3.129     +3.9
3.170  96.000  83.271    +12.729    +15.3
mean +0.6%, root mean square 10.8%
