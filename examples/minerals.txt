# A small library to try the command with. Its values are approximate, and aren't reference data.
# Each peak is a spacing in ångströms, and then a strength.

[Quartz, SiO2]
4.257 22
3.342 100
2.457 8
2.282 8
2.237 4
2.127 6
1.979 4
1.818 14
1.672 4
1.542 9
1.382 6
1.375 7
1.372 8

[Calcite, CaCO3]
3.860 12
3.035 100
2.845 3
2.495 14
2.285 18
2.095 18
1.927 5
1.913 17
1.875 17
1.626 4
1.604 8
1.525 5
1.440 5

[Aragonite, CaCO3]
3.396 100
3.273 52
2.700 46
2.481 33
2.409 14
2.372 38
2.341 31
2.188 11
2.106 23
1.977 65
1.882 32
1.814 23
1.742 25

[Halite, NaCl]
3.258 13
2.821 100
1.994 55
1.701 2
1.628 15
1.410 6
1.261 11
1.152 7

[Sylvite, KCl]
3.146 100
2.224 59
1.816 23
1.573 8
1.407 20
1.284 13

[Fluorite, CaF2]
3.153 94
1.931 100
1.647 35
1.366 12
1.253 10
1.115 16

[Gypsum, CaSO4.2H2O]
7.630 100
4.283 100
3.799 17
3.065 75
2.873 45
2.789 10
2.685 35
2.486 11
2.219 15
2.086 25
1.900 16
1.812 13

[Fluorapatite, Ca5(PO4)3F]
3.442 40
3.167 14
3.067 18
2.800 100
2.772 55
2.702 60
2.624 30
2.250 20
1.937 25
1.884 14
1.837 30
1.797 16
1.771 14

[Zircon, ZrSiO4]
4.434 45
3.302 100
2.650 8
2.518 45
2.336 10
2.066 20
1.908 14
1.751 12
1.712 40
1.651 14
1.381 10

[Ilmenite, FeTiO3]
3.737 30
2.754 100
2.544 70
2.237 30
1.868 40
1.726 55
1.635 9
1.506 30
1.469 35

[Rutile, TiO2]
3.247 100
2.487 50
2.297 8
2.188 25
2.054 10
1.687 60
1.624 20
1.480 10
1.453 10
1.360 20
1.347 12

[Anatase, TiO2]
3.520 100
2.431 10
2.378 20
2.332 10
1.892 35
1.700 20
1.667 20
1.481 14
1.364 6
1.338 6
1.265 10

[Hematite, Fe2O3]
3.684 30
2.700 100
2.519 70
2.207 20
1.841 40
1.694 45
1.599 10
1.486 30
1.454 30
1.312 10

[Corundum, Al2O3]
3.479 75
2.552 90
2.379 40
2.085 100
1.740 45
1.601 80
1.404 30
1.374 50
1.239 16

[Gold, Au]
2.355 100
2.039 52
1.442 32
1.230 36
1.177 12

[Silver, Ag]
2.359 100
2.044 40
1.445 25
1.231 26
1.180 12
