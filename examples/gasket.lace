# Four circles that all touch make the Apollonian gasket.
circle top 0 10 8
circle left -9 -5 9 pinned
circle right 9 -5 9 pinned
circle heart 0 0 2
ring top left right
touch heart top left right
