# The same sand as 2θ angles and counts, from a copper tube that reads about 0.2° too high.
# The scan ran from 10° to 45°.
20.19 310
21.04 520
26.84 2400
27.17 700
30.44 45
35.81 300
36.72 190
39.65 180
42.65 140
43.97 150
