#!/bin/sh
# Checks that the sample file is what its source writes, and that its programs end as README.md says.
set -eu
root=$(dirname "$0")/..

cc -I"$root/legacy" -o make_kiln "$root/samples/make_kiln.c" "$root/legacy/fp_write.c" "$root/legacy/fp_crc.c"
./make_kiln > kiln.fp
cmp kiln.fp "$root/samples/kiln.fp"

exit_code_of() {
  code=0
  "$PROGRAM" kiln.fp "$1" --limits "$root/samples/limits.csv" --material porcelain >&2 || code=$?
  echo "$code"
}

test "$(exit_code_of 1) $(exit_code_of 2) $(exit_code_of 3)" = "0 1 3"

# The example of soaks.
code=0
"$PROGRAM" kiln.fp 1 --limits "$root/samples/soaks.csv" --material porcelain > out || code=$?
test "$code" = 1
tail -n 4 out > ending
diff - ending <<REPORT
Longest soak in binder (300 to 550 °C) before passing 600 °C: 4:10:00 from step 3, needs 300 min.
Longest soak in peak (1200 to 1300 °C): 1:34:00 from step 4, needs 90 min.
1 breach of the limits for porcelain (5 bands).
  whole firing: plans no soak of 300 min in binder (300 to 550 °C) before passing 600 °C
REPORT

# The examples of when to start.
start_of() {
  "$PROGRAM" kiln.fp "$1" --limits "$root/samples/limits.csv" --material porcelain --ready-by 06:00 |
    grep '^To finish'
}

caveat='at the latest. It may still finish late, since a wait has no fixed length.'
test "$(start_of 1)" = "To finish by 06:00, start by 22:12, 2 days before."
test "$(start_of 2)" = "To finish by 06:00, start by 02:40, 1 day before, $caveat"
