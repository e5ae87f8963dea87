#!/bin/sh
# Runs the built program, $PROGRAM, on the largest job, with too few clamps.
set -eu

. "$(dirname "$0")/largest_job"

# With one clamp it's refused. The number that's named gets a plan, and one fewer doesn't.
with_clamps() { sed "s/^clamps .*/clamps $1/" job | "$PROGRAM" - > plan 2> refusal; }

if with_clamps 1; then exit 1; fi
cat refusal
fewest=$(sed -n 's/.* It can be done with \([0-9]*\) clamps\.$/\1/p' refusal)
with_clamps "$fewest"
if with_clamps $((fewest - 1)); then exit 1; fi
grep -q "It can be done with $fewest clamps" refusal
