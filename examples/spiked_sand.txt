# The scan of sand_angles.txt again, with a little corundum mixed in as a standard.
20.19 310
21.04 520
25.78 150
26.84 2400
27.17 700
30.44 45
35.33 180
35.81 300
36.72 190
37.98 80
39.65 180
42.65 140
43.56 200
43.97 150
