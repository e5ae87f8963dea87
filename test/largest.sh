#!/bin/sh
# Runs the built program, $PROGRAM, with the most blocks that a form may have, and 100,000 points.
set -eu

. "$(dirname "$0")/largest_job"

"$PROGRAM" job > plan
head -4 plan
grep -q "Glue 2 layers" plan
grep -q "drawn through 117 of your 100000 points" plan
awk '
  $1 ~ /^[0-9]+$/ { blocks++ }
  /^Clamped/ { for (i = 1; i < NF; i++) if ($i == "takes") clamps = $(i + 1) }
  END { exit !(blocks == 100 && clamps >= 2 && clamps <= 12) }' plan

# It also takes 100,000 test pieces, with two at each radius.
awk 'BEGIN {
  for (i = 0; i < 100000; i++) {
    bent = 4 + int(i / 2) * 0.004
    printf "test %.6f %.6f\n", bent, bent * (1.1 + bent / 200 + i % 2 * 0.01)
  }
}' > pieces
grep -v '^test-' job | cat - pieces | "$PROGRAM" - > plan
head -5 plan
grep -q "of its tightest bend" plan
grep -q "^Spread: " plan
