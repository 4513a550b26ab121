#!/bin/sh
# Polls 100,000 sensors at once, each shared by two zones.
set -eu

awk 'BEGIN {
  n = 100000
  print "config 1 60000 150 100 1 0"
  for (i = 0; i < n; i++) {
    print "zone z" i, "s" i, "s" (i + 1) % n
    print "sensor s" i, "200:fail 200:10:0"
  }
}' > site.txt

"$PROGRAM" site.txt > out
test "$(grep -c '^1 CLEAR z' out)" = 100000
test "$(grep -c '^END z[0-9]* open$' out)" = 100000
