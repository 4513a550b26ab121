#!/bin/sh
# Polls 100,000 sensors at once, each shared by two zones.
set -eu

awk 'BEGIN {
  n = 100000
  print "config 1 60000 150 100 1 0"
  for (i = 0; i < n; i++) {
    print "zone z" i, "s" i, "s" (i + 1) % n
    print "sensor s" i, "200:fail 200:10:0"
  }
}' > site.txt

"$PROGRAM" site.txt > out
test "$(grep -c '^1 CLEAR z' out)" = 100000
test "$(grep -c '^END z[0-9]* open$' out)" = 100000

# Each zone now gets a huge window of its own, and every other one is too strict to clear.
awk 'BEGIN {
  for (i = 0; i < 100000; i++) {
    print "rating z" i, (i % 2 ? "150 9 1 10" : "150 10 1 11"), 1000000000 - i
  }
}' >> site.txt

"$PROGRAM" site.txt > out
test "$(grep -c '^END z[0-9]*[02468] open$' out)" = 50000
test "$(grep -c '^END z[0-9]*[13579] stopped$' out)" = 50000

# Every sensor now pauses before its retry. Unless the pauses overlap, they won't fit in the round.
echo 'pause 500' >> site.txt
"$PROGRAM" site.txt > paused
cmp out paused

# One sensor now answers, and it's listed after 100,000 that are silent, late or pausing.
awk 'BEGIN {
  print "config 2 3000 150 100 2 0"
  print "pause 60000"
  for (i = 0; i < 100000; i++) {
    print "zone z" i, "s" i
    print "sensor s" i, (i % 3 == 0 ? "" : i % 3 == 1 ? "3000:10:0 3100:10:0" : "0:fail 0:fail")
  }
  print "zone a s"
  print "sensor s 1000:10:0 1000:10:0"
}' > site.txt

"$PROGRAM" site.txt > out
test "$(grep CLEAR out)" = '2 CLEAR a'
test "$(grep -c '^END z[0-9]* stopped$' out)" = 100000
