# Two rings. The gaps that have more than three walls make frilled pearls.
circle a 0 10 6
circle b 9.5 3 6
circle c 6 -8 6
circle d -6 -8 6
circle e -9.5 3 6
ring a b c d e

circle A 0 22 6
circle AB 14 19 8
circle B 21 7 6
circle BC 22.5 -7 8
circle C 13 -18 6
circle CD 0 -24 8
circle D -13 -18 6
circle DE -22.5 -7 8
circle E -21 7 6
circle EA -14 19 8
ring A AB B BC C CD D DE E EA

touch a A
touch b B
touch c C
touch d D
touch e E
