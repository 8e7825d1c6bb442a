# Seven roughly placed petals around a pinned heart.
circle heart 0 0 10 pinned
circle a 0 18 7
circle b 14 11 8
circle c 17 -4 7
circle d 8 -16 8
circle e -7 -16 7
circle f -17 -5 8
circle g -14 11 8
ring a b c d e f g
touch heart a b c d e f g
