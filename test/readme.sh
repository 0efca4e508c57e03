#!/bin/sh
# The example in README.md prints what README.md says that it does.
set -e
mkdir -p tmp/test-readme
block() { awk -v start="\`\`\`$1" '/^```/ { inside = $0 == start; next } inside' README.md; }
block stet | sed 's|^import sea/driftbuffer|import ../../driftbuffer|' > tmp/test-readme/main.stet
stet build tmp/test-readme/main.stet -o tmp/test-readme/main
tmp/test-readme/main > tmp/test-readme/printed.txt 2>&1
block text | diff - tmp/test-readme/printed.txt
