#!/bin/sh
# Tests the output and exit codes of the built program, $PROGRAM. It runs in an empty folder.
# redirects.py covers packs that are sent to a stream or through a link.
set -eu

# Runs a command, saves what it prints in the files out and err, and checks its exit code.
expect_exit() {
  expected_code=$1
  shift
  code=0
  "$@" > out 2> err || code=$?
  if [ "$code" != "$expected_code" ]; then
    echo "$*: expected exit code $expected_code, but got $code: $(cat err)"
    exit 1
  fi
}

expect_text() {
  grep -qF -- "$2" "$1" || { echo "expected '$2' in $1, but got: $(cat "$1")"; exit 1; }
}

printf 'recipe,instrument,quantity\nMinor,Clamp,2\nMinor,Probe,1\n' > recipes.csv
expect_exit 0 "$PROGRAM" pack recipes.csv -o trays
expect_text err 'Packed 1 recipe and 2 instruments'

printf 'clamp\nprobe\n' | expect_exit 0 "$PROGRAM" find trays
expect_text out 'add    1 x Clamp'

echo '9 x Saw' | expect_exit 1 "$PROGRAM" find trays
expect_text out 'found none'

# Runs a command whose standard output is a pipe that nobody reads any more.
into_closed_pipe() {
  python3 -c '
import os, subprocess, sys
reader, writer = os.pipe()
os.close(reader)
sys.exit(subprocess.run(sys.argv[1:], stdout=writer).returncode)' "$@"
}

echo clamp | expect_exit 3 into_closed_pipe "$PROGRAM" find trays
expect_text err 'the output is incomplete'

expect_exit 2 "$PROGRAM" pack missing -o trays
expect_text err 'no such file or folder'

expect_exit 0 "$PROGRAM" --help
expect_text out usage
