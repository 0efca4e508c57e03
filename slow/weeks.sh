#!/bin/sh
# The longest run that `weeks` accepts has no fault, and its columns are apart and lined up. It
# takes over a minute, so the gate doesn't run it. Run it from the project's top.
set -e
mkdir -p tmp
stet build weeks/main.stet -o tmp/slow-weeks
tmp/slow-weeks 365 > tmp/slow-weeks.txt
cat tmp/slow-weeks.txt
head -13 tmp/slow-weeks.txt | awk '
  NR == 1 { edge = index($0, "faults") + 5; next }
  NF != 8 || substr($0, edge - 1, 3) != " 0 " { print "row " NR - 1 " is out of line"; exit 1 }
'
