# A midship rib for a round-sided dory, from the keel to the sheer.
width 1-1/4
thickness 5/8
tightest-radius 6
thinnest-layer 1/8

# A piece of the same oak was bent to a radius of 12, and opened to 14 1/2.
test-bent 12
test-relaxed 14-1/2

clamps 6
blocks 12

# Half-breadth and height, to the inside of the planking.
point 0 0
point 8 5/8
point 15 2-5/8
point 21 6-5/8
point 25 12-1/2
point 27 19
point 27-3/4 26
