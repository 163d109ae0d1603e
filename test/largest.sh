#!/bin/sh
# Runs the longest firing, two that are too long, the longest chain of links, a long file of limits,
# the longest soak, and the earliest start.
. "$(dirname "$0")/helpers.sh"

pack "$root/test/largest.c" largest.fp

# The programs that largest.c writes.
million_steps=1
one_step_more=2
nested_repeats=3
first_in_chain=4
last_in_chain=255

# The first of the million ramps starts from 20 C, and the others take 65,535 hours each.
million_hours=$((65535 * 1000000 - 20))
million_minutes=$((million_hours * 60))

# Every file of limits is written here, once, so no check below depends on another.
header=material,band,from_c,to_c,max_heating_c_per_h,max_cooling_c_per_h,max_minutes,gases

# Fifteen bands that meet, and cover every temperature.
{
  echo "$header"
  for band in $(seq 0 14); do
    echo "clay,band $band,$((band * 4369)),$((band * 4369 + 4369)),1,1,,air"
  done
} > bands.csv

seq 200000 | sed 's/.*/grade &,all,0,9,,,,/' | cat bands.csv - > many_materials.csv

yes ' ,,' | head -n 500000 > blanks
cat blanks many_materials.csv blanks > padded.csv

printf '%s\n' "$header,min_soak_minutes" "clay,all,0,65535,,,,,$million_minutes" > longest_soak.csv

# The longest firing has a row for every step.
expect_exit 0 "$PROGRAM" largest.fp $million_steps --limits bands.csv --material clay
expect_text out "Finishes after $million_hours:00:00."
test "$(grep -c 'ramp at 1 ' out)" = 1000000

for too_long in $one_step_more $nested_repeats; do
  expect_exit 3 "$PROGRAM" largest.fp $too_long --limits bands.csv --material clay
  expect_text err 'past 1,000,000 steps'
done

expect_exit 0 "$PROGRAM" largest.fp $first_in_chain --limits bands.csv --material clay
expect_text out "Finishes after $((253 * (2 * 252 - 1))):00:00."

# The line of other materials is never cut short, and half a million blank rows on each side of the
# limits change nothing.
expect_exit 0 "$PROGRAM" largest.fp $last_in_chain --limits many_materials.csv --material clay
expect_text out 'grade 199999 (1 band), grade 200000 (1 band).'
test "$(grep '^Other materials' out | tr -cd '(' | wc -c)" -eq 200000
mv out unpadded_out
expect_exit 0 "$PROGRAM" largest.fp $last_in_chain --limits padded.csv --material clay
cmp unpadded_out out

# One soak lasts for all of the longest firing, and is just long enough.
expect_exit 0 "$PROGRAM" largest.fp $million_steps --limits longest_soak.csv --material clay
expect_text out ": $million_hours:00:00 from step 1, needs $million_minutes min."

# The longest firing takes 2,730,625,000 days, less 20 hours.
expect_exit 0 "$PROGRAM" largest.fp $million_steps --limits longest_soak.csv --material clay \
  --ready-by 00:00
expect_line out 'To finish by 00:00, start by 20:00, 2,730,625,000 days before.'
