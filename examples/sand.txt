# A made-up scan of a dark beach sand. Each peak is a spacing in ångströms, and then counts.
4.441 310
4.262 520
3.345 2400
3.304 700
2.954 45
2.520 300
2.459 190
2.283 180
2.128 140
2.067 150
1.819 330
1.713 270
1.543 210
