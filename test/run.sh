#!/bin/sh
# Tests the built program, $PROGRAM, on real files. It runs in an empty folder.
set -eu

# Runs the program, saves what it prints in the files out and err, and checks its exit code.
expect_exit() {
  expected_code=$1
  shift
  code=0
  "$PROGRAM" "$@" > out 2> err || code=$?
  if [ "$code" != "$expected_code" ]; then
    echo "$*: expected exit code $expected_code, but got $code: $(cat err)"
    exit 1
  fi
}

printf 'a b\nb a\n' > cycle
expect_exit 2 cycle
grep -qF 'a -> b -> a' err
