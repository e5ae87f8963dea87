# Sourced by the scripts here. It writes a job with the most blocks, and 100,000 points.
cat > job <<END
width 1-1/2
thickness 1
tightest-radius 14
thinnest-layer 1/8
test-bent 15
test-relaxed 18
clamps 12
blocks 100
END

# Half of an ellipse, whose ends have a radius of 12.
awk 'BEGIN {
  for (i = 0; i < 100000; i++) printf "point %.6f %.6f\n", 48 * cos(i * 3.14159e-5), 24 * sin(i * 3.14159e-5)
}' >> job
