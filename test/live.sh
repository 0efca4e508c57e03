#!/bin/sh
# Half an hour of a dozen hydrophones' audio has no fault, and the same bits as before it was tuned.
set -e
mkdir -p tmp
stet build live/main.stet -o tmp/test-live
tmp/test-live 30 > tmp/test-live.txt || { cat tmp/test-live.txt; exit 1; }
diff - tmp/test-live.txt <<'END'
  #        written    frames read  faults  checksum
  1     86,382,720     86,400,000       0  cdde95aa
  2     86,397,120     86,400,000       0  d6c4d1bc
  3     86,407,680     86,400,000       0  d6ce4ea9
  4     86,387,040     86,400,000       0  975553dd
  5     86,397,600     86,400,000       0  63e25ddc
  6     86,377,440     86,400,000       0  21f3e23f
  7     86,390,880     86,400,000       0  d980d90e
  8     86,401,920     86,400,000       0  a8454325
  9     86,381,280     86,400,000       0  d571fe4d
 10     86,391,840     86,400,000       0  dcee8650
 11     86,371,680     86,400,000       0  8757b099
 12     86,382,240     86,400,000       0  f9e8a6c3
END

# Bad arguments get the usage on standard error, and nothing else.
for arguments in 0 1441 x; do
  status=0
  tmp/test-live $arguments > tmp/test-live.out 2> tmp/test-live.err || status=$?
  test "$status" = 2
  test ! -s tmp/test-live.out
  grep -q '^usage: live ' tmp/test-live.err
done
