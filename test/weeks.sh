#!/bin/sh
# Two weeks of a dozen hydrophones' timing has no fault and is within the tolerance, and has the
# same counts and lags as before it was tuned.
set -e
mkdir -p tmp
stet build weeks/main.stet -o tmp/test-weeks
tmp/test-weeks 14 > tmp/test-weeks.txt || { cat tmp/test-weeks.txt; exit 1; }
diff - tmp/test-weeks.txt <<'END'
  #          written         consumed  waiting  faults  lag once settled, in us
  1   58,061,028,000   58,061,026,933    1,067       0  -26.5 to 25.9
  2   58,060,469,760   58,060,468,894      866       0  -28.1 to 28.0
  3   58,060,975,200   58,060,973,717    1,483       0  -26.9 to 24.1
  4   58,061,118,720   58,061,117,800      920       0  -24.3 to 26.5
  5   58,060,444,320   58,060,443,167    1,153       0  -26.9 to 23.2
  6   58,061,251,200   58,061,250,317      883       0  -24.9 to 24.2
  7   58,060,239,360   58,060,238,370      990       0  -26.1 to 24.7
  8   58,060,948,800   58,060,947,778    1,022       0  -26.3 to 22.9
  9   58,060,848,480   58,060,847,665      815       0  -30.2 to 24.8
 10   58,061,289,120   58,061,287,994    1,126       0  -26.2 to 25.4
 11   58,060,466,880   58,060,466,257      623       0  -26.3 to 24.3
 12   58,060,863,840   58,060,862,746    1,094       0  -25.7 to 24.6
In 14 days, no two were more than 58.3 us apart.
The tolerance is 132.0 us.
END

tmp/test-weeks 14 --singly > tmp/test-weeks-singly.txt
diff tmp/test-weeks.txt tmp/test-weeks-singly.txt

# Bad arguments get the usage on standard error, and nothing else.
for arguments in 0 366 '14 --fast'; do
  status=0
  tmp/test-weeks $arguments > tmp/test-weeks.out 2> tmp/test-weeks.err || status=$?
  test "$status" = 2
  test ! -s tmp/test-weeks.out
  grep -q '^usage: weeks ' tmp/test-weeks.err
done
