#!/bin/sh
# Runs the built program, $PROGRAM, on the coarsest tape, with 100 blocks and 100,000 points.
set -eu

. "$(dirname "$0")/largest_job"
echo "tape 1/8" >> job

# Each block has two marks, in lowest terms.
"$PROGRAM" job > plan
head -4 plan
awk '
  function is_mark(text) { return text ~ /^(0|-?[1-9][0-9]*|-?([1-9][0-9]*-)?(1\/2|[13]\/4|[1357]\/8))$/ }
  $1 ~ /^[0-9]+$/ && is_mark($2) && is_mark($3) { blocks++ }
  END { exit blocks != 100 }' plan
