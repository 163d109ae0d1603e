#!/bin/sh
# Runs the longest firing, two that are too long, the longest chain of links, a long file of limits,
# the longest soak, and the earliest start.
set -eu
root=$(dirname "$0")/..

cc -I"$root/legacy" -o largest "$root/test/largest.c" "$root/legacy/fp_write.c" "$root/legacy/fp_crc.c"
./largest > largest.fp

# Fifteen bands that meet, and cover every temperature.
echo material,band,from_c,to_c,max_heating_c_per_h,max_cooling_c_per_h,max_minutes,gases > limits.csv
for band in $(seq 0 14); do
  echo "clay,band $band,$((band * 4369)),$((band * 4369 + 4369)),1,1,,air" >> limits.csv
done

expect() {
  code=0
  "$PROGRAM" largest.fp "$1" --limits limits.csv --material clay > out 2>&1 || code=$?
  [ "$code" = "$2" ] && grep -qF "$3" out || { echo "program $1 gave $code: $(tail -n 3 out)"; exit 1; }
}

expect 1 0 "Finishes after $((65535 * 1000000 - 20)):00:00."
test "$(grep -c 'ramp at 1 ' out)" = 1000000
expect 2 3 'past 1,000,000 steps'
expect 3 3 'past 1,000,000 steps'
expect 4 0 "Finishes after $((253 * (2 * 252 - 1))):00:00."

# The line of other materials is never cut short.
seq 200000 | sed 's/.*/grade &,all,0,9,,,,/' >> limits.csv
expect 255 0 'grade 199999 (1 band), grade 200000 (1 band).'
test "$(grep '^Other materials' out | tr -cd '(' | wc -c)" -eq 200000

# Nor do half a million blank rows on each side change it.
yes ' ,,' | head -n 500000 > blanks
cat blanks limits.csv blanks > padded.csv
"$PROGRAM" largest.fp 255 --limits padded.csv --material clay > padded_out
cmp out padded_out

# One soak that lasts for all of the longest firing, and is just long enough.
hours=$((65535 * 1000000 - 20))
header=$(head -n 1 limits.csv)
printf '%s\n' "$header,min_soak_minutes" "clay,all,0,65535,,,,,$((hours * 60))" > limits.csv
expect 1 0 ": $hours:00:00 from step 1, needs $((hours * 60)) min."

# Those hours are 2,730,625,000 days, less 20 hours.
"$PROGRAM" largest.fp 1 --limits limits.csv --material clay --ready-by 00:00 > out
grep -qxF 'To finish by 00:00, start by 20:00, 2,730,625,000 days before.' out
