#!/bin/sh
# Two weeks of a dozen hydrophones' timing, with no fault and within the tolerance.
set -e
mkdir -p tmp
stet build weeks/main.stet -o tmp/test-weeks
tmp/test-weeks 14 > tmp/test-weeks.txt || { cat tmp/test-weeks.txt; exit 1; }
cat tmp/test-weeks.txt
grep -q '^In 14 days' tmp/test-weeks.txt

status=0
tmp/test-weeks 0 2> /dev/null || status=$?
test "$status" = 2
