#!/bin/sh
# Tests the output and exit codes of the built program, $PROGRAM. It runs in an empty folder.
set -eu

# expect_failure CODE MESSAGE ARGUMENT...
expect_failure() {
  expected="$1 $2"
  shift 2
  code=0
  "$PROGRAM" "$@" > out 2> err || code=$?
  if [ "$code $(cat err)" != "$expected" ] || [ -s out ]; then
    echo "$*: expected $expected, but got $code $(cat err out)"
    exit 1
  fi
}

expect_failure 2 usage
expect_failure 3 'cannot read' none.txt
expect_failure 3 'cannot read' .

# A name that looks like an option is still a file.
echo 'zone a ghost' > ./-bad
expect_failure 4 malformed -bad
