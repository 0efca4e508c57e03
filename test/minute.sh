#!/bin/sh
# A minute of a dozen hydrophones' audio, with no fault and with the whale's calls in step.
set -e
mkdir -p tmp
stet build minute/main.stet -o tmp/test-minute
tmp/test-minute > tmp/test-minute.txt || { cat tmp/test-minute.txt; exit 1; }
cat tmp/test-minute.txt
grep -q '^There were 0 overruns and underruns' tmp/test-minute.txt
grep -q 'for 34,566,144 frames' tmp/test-minute.txt
