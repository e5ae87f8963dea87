#!/bin/sh
# Runs the built program, $PROGRAM, with the most blocks that a form may have, and 100,000 points.
set -eu

cat > job <<END
width 1-1/2
thickness 1
tightest-radius 14
thinnest-layer 1/8
test-bent 15
test-relaxed 18
clamps 12
blocks 100
END

# Half of an ellipse, whose ends have a radius of 12.
awk 'BEGIN {
  for (i = 0; i < 100000; i++) printf "point %.6f %.6f\n", 48 * cos(i * 3.14159e-5), 24 * sin(i * 3.14159e-5)
}' >> job

"$PROGRAM" job > plan
head -4 plan
grep -q "Glue 2 layers" plan
grep -q "drawn through 117 of your 100000 points" plan
awk '
  $1 ~ /^[0-9]+$/ { blocks++ }
  /^Clamped/ { for (i = 1; i < NF; i++) if ($i == "takes") clamps = $(i + 1) }
  END { exit !(blocks == 100 && clamps >= 2 && clamps <= 12) }' plan

# It also takes 100,000 test pieces, with two at each radius.
awk 'BEGIN {
  for (i = 0; i < 100000; i++) {
    bent = 4 + int(i / 2) * 0.004
    printf "test %.6f %.6f\n", bent, bent * (1.1 + bent / 200 + i % 2 * 0.01)
  }
}' > pieces
grep -v '^test-' job | cat - pieces | "$PROGRAM" - > plan
head -5 plan
grep -q "of its tightest bend" plan
grep -q "^Spread: " plan

# With one clamp it's refused. The number that's named gets a plan, and one fewer doesn't.
with_clamps() { sed "s/^clamps .*/clamps $1/" job | "$PROGRAM" - > plan 2> refusal; }

if with_clamps 1; then exit 1; fi
cat refusal
fewest=$(sed -n 's/.* It can be done with \([0-9]*\) clamps\.$/\1/p' refusal)
with_clamps "$fewest"
if with_clamps $((fewest - 1)); then exit 1; fi
grep -q "It can be done with $fewest clamps" refusal
