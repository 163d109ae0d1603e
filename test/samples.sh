#!/bin/sh
# Checks that the sample file is what its source writes, and that its programs end as README.md says.
set -eu
root=$(dirname "$0")/..

cc -I"$root/legacy" -o make_kiln "$root/samples/make_kiln.c" "$root/legacy/fp_write.c" "$root/legacy/fp_crc.c"
./make_kiln > kiln.fp
cmp kiln.fp "$root/samples/kiln.fp"

exit_code_of() {
  code=0
  "$PROGRAM" kiln.fp "$1" --limits "$root/samples/limits.csv" --material porcelain >&2 || code=$?
  echo "$code"
}

test "$(exit_code_of 1) $(exit_code_of 2) $(exit_code_of 3)" = "0 1 3"
