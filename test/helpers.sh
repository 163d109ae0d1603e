# What the scripts share. This has no #! line, so it isn't run as a test itself.
# Each script starts in an empty folder, with the built program's path in PROGRAM.
set -eu
root=$(dirname "$0")/..

fail() {
  echo "$1" >&2
  exit 1
}

# expect_exit CODE COMMAND... runs the command, and saves what it prints in the files out and err.
expect_exit() {
  expected_code=$1
  shift
  code=0
  "$@" > out 2> err || code=$?
  [ "$code" = "$expected_code" ] ||
    fail "$*: expected exit code $expected_code, but got $code: $(tail -n 3 out err)"
}

# expect_text FILE TEXT looks for the text anywhere in the file.
expect_text() {
  grep -qF -- "$2" "$1" || fail "expected '$2' in $1, which ends: $(tail -n 3 "$1")"
}

# expect_line FILE LINE looks for that whole line.
expect_line() {
  grep -qxF -- "$2" "$1" || fail "expected the line '$2' in $1, which ends: $(tail -n 3 "$1")"
}

# pack SOURCE FILE builds a C program with the old writer, and saves the file that it writes.
pack() {
  cc -I"$root/legacy" -o packer "$1" "$root/legacy/fp_write.c" "$root/legacy/fp_crc.c"
  ./packer > "$2"
}
