#!/bin/sh
# Runs the built program, $PROGRAM, on the coarsest tape, with 100 blocks and 100,000 points.
set -eu

cat > job <<END
width 1-1/2
thickness 1
tightest-radius 14
thinnest-layer 1/8
test-bent 15
test-relaxed 18
clamps 12
blocks 100
tape 1/8
END

# Half of an ellipse, whose ends have a radius of 12.
awk 'BEGIN {
  for (i = 0; i < 100000; i++) printf "point %.6f %.6f\n", 48 * cos(i * 3.14159e-5), 24 * sin(i * 3.14159e-5)
}' >> job

# Each block has two marks, in lowest terms.
"$PROGRAM" job > plan
head -4 plan
awk '
  function is_mark(text) { return text ~ /^(0|-?[1-9][0-9]*|-?([1-9][0-9]*-)?(1\/2|[13]\/4|[1357]\/8))$/ }
  $1 ~ /^[0-9]+$/ && is_mark($2) && is_mark($3) { blocks++ }
  END { exit blocks != 100 }' plan
