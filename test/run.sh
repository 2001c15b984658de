#!/bin/sh
# Tests the output and exit codes of the built program, $PROGRAM. It runs in an empty folder.
set -eu

# Runs a command, saves what it prints in the files out and err, and checks its exit code.
expect_exit() {
  expected_code=$1
  shift
  code=0
  "$@" > out 2> err || code=$?
  if [ "$code" != "$expected_code" ]; then
    echo "$*: expected exit code $expected_code, but got $code: $(cat err)"
    exit 1
  fi
}

expect_text() {
  grep -qF -- "$2" "$1" || { echo "expected '$2' in $1, but got: $(cat "$1")"; exit 1; }
}

printf 'id,street,geometry\nh1,High Street,"LINESTRING (0 0, 60 0)"\n' > streets.csv
printf 'street,number,x,y\nHigh Street,1,2,9\nHigh Street,5,58,9\nHigh Street,5A,59,9\n' > addresses.csv
expect_exit 0 "$PROGRAM" streets.csv addresses.csv --out result
expect_text result/ranges.csv ',High Street,h1,1,0,60,1,5,odd,1,,,,,"LINESTRING (0 0, 60 0)"'
expect_text result/exceptions.csv ',High Street,5A,59,9,h1,59,left,not_a_plain_number'

expect_exit 3 "$PROGRAM" streets.csv addresses.csv --out result

# Writes to an empty folder of the given mode, under a umask, and checks the mode that it ends with.
expect_mode() (
  umask "$1"
  folder="empty-$1-$2"
  mkdir -m "$2" "$folder"
  expect_exit 0 "$PROGRAM" streets.csv addresses.csv --out "$folder"
  mode=$(stat -c %a "$folder")
  [ "$mode" = "$3" ] || { echo "$folder: expected mode $3, but got $mode"; exit 1; }
)

chmod g-s .  # Any new folder would inherit this bit.
expect_mode 022 700 700
expect_mode 022 775 755
expect_mode 022 2770 750
expect_mode 022 1777 755
expect_mode 022 500 700
expect_mode 002 775 775

expect_exit 1 "$PROGRAM" addresses.csv streets.csv --out swapped
expect_text err "addresses.csv:1: there's no id column"

expect_exit 2 "$PROGRAM" streets.csv missing --out other
expect_text err 'no such file or folder'

expect_exit 0 "$PROGRAM" --help
expect_text out usage
