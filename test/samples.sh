#!/bin/sh
# Checks that the sample file is what its source writes, and that its programs end as README.md says.
. "$(dirname "$0")/helpers.sh"

pack "$root/samples/make_kiln.c" kiln.fp
cmp kiln.fp "$root/samples/kiln.fp"
cp "$root/samples/limits.csv" "$root/samples/soaks.csv" .

# The programs that make_kiln.c writes.
porcelain=1
quick_glaze=2
keep_warm=3

expect_exit 0 "$PROGRAM" kiln.fp $porcelain --limits limits.csv --material porcelain
expect_exit 1 "$PROGRAM" kiln.fp $quick_glaze --limits limits.csv --material porcelain
expect_exit 3 "$PROGRAM" kiln.fp $keep_warm --limits limits.csv --material porcelain

# The example of soaks.
expect_exit 1 "$PROGRAM" kiln.fp $porcelain --limits soaks.csv --material porcelain
tail -n 4 out > ending
diff - ending <<REPORT
Longest soak in binder (300 to 550 °C) before passing 600 °C: 4:10:00 from step 3, needs 300 min.
Longest soak in peak (1200 to 1300 °C): 1:34:00 from step 4, needs 90 min.
1 breach of the limits for porcelain (5 bands).
  whole firing: plans no soak of 300 min in binder (300 to 550 °C) before passing 600 °C
REPORT

# The examples of when to start.
expect_exit 0 "$PROGRAM" kiln.fp $porcelain --limits limits.csv --material porcelain --ready-by 06:00
test "$(grep '^To finish' out)" = "To finish by 06:00, start by 22:12, 2 days before."

caveat='at the latest. It may still finish late, since a wait has no fixed length.'
expect_exit 1 "$PROGRAM" kiln.fp $quick_glaze --limits limits.csv --material porcelain --ready-by 06:00
test "$(grep '^To finish' out)" = "To finish by 06:00, start by 02:40, 1 day before, $caveat"
