#!/bin/sh
# Tests the output and exit codes of the built program, $PROGRAM. It runs in an empty folder.
set -eu

# Runs a command, saves what it prints in the files out and err, and checks its exit code.
expect_exit() {
  expected_code=$1
  shift
  code=0
  "$@" > out 2> err || code=$?
  if [ "$code" != "$expected_code" ]; then
    echo "$*: expected exit code $expected_code, but got $code: $(cat err)"
    exit 1
  fi
}

expect_text() {
  grep -qF -- "$2" "$1" || { echo "expected '$2' in $1, but got: $(cat "$1")"; exit 1; }
}

printf 'Pit,R1,1999\n1,1A,0D\n1,IA,,,kA,2,0,0,0,9,1,1,P\n50\n1\n400,1\n' > a.cfg
printf '02/03/2026,10:00:00\n02/03/2026,10:00:00\nASCII\n1\n' >> a.cfg
printf '1,0,3\n' > a.dat
expect_exit 0 "$PROGRAM" a.cfg -o all.csv
expect_text all.csv '0.000000,2026-03-02T10:00:00.000000,6000'

ln -s a.dat link.csv
expect_exit 1 "$PROGRAM" a.cfg -o link.csv
expect_text err "won't write to link.csv"

expect_exit 1 "$PROGRAM" missing.cfg -o all.csv
expect_text err 'no such file or folder'

expect_exit 0 "$PROGRAM" --help
expect_text out usage
expect_text out --first
