#!/bin/sh
# Tests the output and exit codes of the built program.
. "$(dirname "$0")/helpers.sh"

# Program 1 heats to 620 C at 100 C/h, and program 2 links to itself.
printf 'FPRG\001\002\001BISQUE      \001\021\154\002\144\000\002STUCK       \001\140\002\144\176' > kiln.fp
cat > limits.csv <<CSV
material,band,from_c,to_c,max_heating_c_per_h,max_cooling_c_per_h,max_minutes,gases
clay,whole,0,1000,100,,,
quartz,whole,0,1000,100,,,
quartz,inversion,550,600,60,,,
CSV

expect_exit 0 "$PROGRAM" kiln.fp 1 --limits limits.csv --material clay
expect_text out 'Finishes after 6:00:00.'

expect_exit 1 "$PROGRAM" kiln.fp 1 --limits limits.csv --material quartz
expect_text out 'heats at 100 °C/h in inversion'

expect_exit 2 "$PROGRAM" missing 1 --limits limits.csv --material clay
expect_text err 'no such file or folder'

# In Latin-1, \326 is an O with two dots.
expect_exit 2 "$PROGRAM" kiln.fp 1 --limits limits.csv --material "$(printf 'clay \326')"
expect_text err '--material'
test ! -s out

expect_exit 3 "$PROGRAM" kiln.fp 2 --limits limits.csv --material clay
expect_text err 'endless loop'

# Input that's longer than the format allows is refused, without being read to its end.
{ head -c 50000000 /dev/zero && touch all_read; } 2> /dev/null |
  expect_exit 3 "$PROGRAM" /dev/stdin 1 --limits limits.csv --material clay
[ ! -e all_read ] || fail "all 50 MB were read"

if [ -w /dev/full ]; then
  expect_exit 5 sh -c '"$PROGRAM" kiln.fp 1 --limits limits.csv --material clay > /dev/full'
  expect_text err 'the output is incomplete'
fi
