#!/bin/sh
# Tests the output and exit codes of the built program, $PROGRAM. It runs in an empty folder.
set -eu

# expect_failure CODE MESSAGE ARGUMENT...
expect_failure() {
  expected="$1 $2"
  shift 2
  code=0
  "$PROGRAM" "$@" > out 2> err || code=$?
  if [ "$code $(cat err)" != "$expected" ] || [ -s out ]; then
    echo "$*: expected $expected, but got $code $(cat err out)"
    exit 1
  fi
}

expect_failure 2 usage
expect_failure 3 'cannot read' none.txt
expect_failure 3 'cannot read' .

# A name that looks like an option is still a file.
echo 'zone a ghost' > ./-bad
expect_failure 4 malformed -bad

cat > site.txt <<END
config 2 1000 150 100 1 5000
zone a w t s f
sensor w 0:10:0 0:200:0
sensor t 0:10:0 1000:10:0
sensor s 0:10:0 0:200:5001
sensor f 0:10:0 0:fail 0:fail 0:10:0
END
"$PROGRAM" site.txt > out
diff - out <<EXPECTED
0 STOP a startup
1 CLEAR a
2 STOP a f=failed,s=stale,t=timeout,w=wind
END a stopped
EXPECTED

# Lost output is reported, without harm to what else is written to standard error's file.
if [ -w /dev/full ]; then
  { echo before >&2; "$PROGRAM" site.txt > /dev/full || echo "exit $?" >&2; } 2> err
  printf 'before\ncannot write\nexit 1\n' | diff - err
fi
