#!/bin/sh
# Checks that the sample file is what its source writes, and that its programs end as README.md says.
. "$(dirname "$0")/helpers.sh"

pack "$root/samples/make_kiln.c" kiln.fp
cmp kiln.fp "$root/samples/kiln.fp"
cp "$root/samples/limits.csv" "$root/samples/soaks.csv" .

# The programs that make_kiln.c writes.
porcelain=1
quick_glaze=2
keep_warm=3

expect_exit 0 "$PROGRAM" kiln.fp $porcelain --limits limits.csv --material porcelain
expect_exit 3 "$PROGRAM" kiln.fp $keep_warm --limits limits.csv --material porcelain

# The first example.
expect_exit 1 "$PROGRAM" kiln.fp $quick_glaze --limits limits.csv --material porcelain
diff - out <<REPORT
Program 2: QUICK GLAZE
Expanded to 10 steps, the same as the old reader's.

 step  segment        start     length  from °C  to °C  gas       action
    1  2/1          0:00:00    7:00:00       20   1000  air       ramp at 140 °C/h
    2  2/2          7:00:00       open     1000   1000  air       wait for the load
    3  2/3        >=7:00:00    0:00:00     1000   1000  nitrogen  switch gas
    4  2/4        >=7:00:00    1:47:09     1000   1250  nitrogen  ramp at 140 °C/h
    5  2/5        >=8:47:09    1:00:00     1250   1150  nitrogen  ramp at 100 °C/h
    6  2/4        >=9:47:09    1:00:00     1150   1250  nitrogen  ramp at 100 °C/h
    7  2/5       >=10:47:09    1:00:00     1250   1150  nitrogen  ramp at 100 °C/h
    8  9/1       >=11:47:09    3:32:00     1150    620  nitrogen  ramp at 150 °C/h
    9  9/2       >=15:19:09    0:00:00      620    620  air       switch gas
   10  9/3       >=15:19:09   12:00:00      620     20  air       ramp at 50 °C/h

Finishes after 27:19:09 at the earliest, since a wait has no fixed length.

1 breach of the limits for porcelain (4 bands).
  step 1 (program 2, segment 1): heats at 140 °C/h in quartz inversion (550 to 600 °C), where the limit is 60 °C/h
REPORT

# The example of soaks.
expect_exit 1 "$PROGRAM" kiln.fp $porcelain --limits soaks.csv --material porcelain
tail -n 4 out > ending
diff - ending <<REPORT
Longest soak in binder (300 to 550 °C) before passing 600 °C: 4:10:00 from step 3, needs 300 min.
Longest soak in peak (1200 to 1300 °C): 1:34:00 from step 4, needs 90 min.
1 breach of the limits for porcelain (5 bands).
  whole firing: plans no soak of 300 min in binder (300 to 550 °C) before passing 600 °C
REPORT

# The examples of when to start.
expect_exit 0 "$PROGRAM" kiln.fp $porcelain --limits limits.csv --material porcelain --ready-by 06:00
test "$(grep '^To finish' out)" = "To finish by 06:00, start by 22:12, 2 days before."

caveat='at the latest. It may still finish late, since a wait has no fixed length.'
expect_exit 1 "$PROGRAM" kiln.fp $quick_glaze --limits limits.csv --material porcelain --ready-by 06:00
test "$(grep '^To finish' out)" = "To finish by 06:00, start by 02:40, 1 day before, $caveat"
