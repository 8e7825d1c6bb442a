# Six petals around a heart, in three inks on cream paper.
circle heart 0 0 10 pinned
circle a 0 22 12
circle b 16 9 8
circle c 19 -11 12
circle d 0 -18 8
circle e -19 -11 12
circle f -16 9 8
ring a b c d e f
touch heart a b c d e f

ink madder #b8323c heart
ink indigo #1f3a5f a c e
ink ochre #d9a520 b d f
paper #f6ecdc
