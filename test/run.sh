#!/bin/sh
# Runs the built program, $PROGRAM, and checks the plan that it prints. It starts in an empty folder.
set -eu

cat > job <<END
width 1
thickness 3/4
tightest-radius 6
thinnest-layer 1/8
test-bent 11-5/8
test-relaxed 14-5/8
clamps 8
tolerance 0.004
END

# A third of a circle. Its centerline has a radius of 20, so the form's has 16, and the blocks
# stand on a circle of 15 5/8.
awk 'BEGIN {
  for (i = -12; i <= 12; i++) printf "point %.6f %.6f\n", 20.375 * sin(i * 0.0872665), 20.375 * cos(i * 0.0872665)
}' >> job

"$PROGRAM" job > plan
cat plan
awk '
  $1 ~ /^[0-9]+$/ { x[$1] = $2; y[$1] = $3; blocks++ }
  /^Clamped/ { for (i = 1; i < NF; i++) if ($i == "takes") clamps = $(i + 1) }
  END {
    if (blocks != 15 || clamps < 2 || clamps > 8) exit 1
    for (i = 2; i <= 14; i++) {
      radius = sqrt((x[i] - x[8]) ^ 2 + (y[i] - y[8] + 15.625) ^ 2)
      if (radius < 15.61 || radius > 15.64) { print "block " i " is at a radius of " radius; exit 1 }
    }
  }' plan

# A plan that can't be written is an error.
code=0
"$PROGRAM" job > /dev/full 2> err || code=$?
[ "$code" = 3 ]
