#!/bin/sh
# In the demo, both streams play each click exactly one delay after it was heard.
set -e
mkdir -p tmp
stet build demo/main.stet -o tmp/test-demo
tmp/test-demo > tmp/test-demo.txt 2>&1
for second in 5 15 25 35 45 55; do
  test "$(grep -c "click at frame $((second * 48000 + 2213))\$" tmp/test-demo.txt)" = 2
done
test "$(wc -l < tmp/test-demo.txt)" -eq 12
