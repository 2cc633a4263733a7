#!/bin/sh
# Runs the built program, $PROGRAM, on maps that are far larger than any firmware's.
set -eu

# 300 tasks, any of which may follow any other.
awk 'BEGIN {
  print "shared\ncode 0 184K r-x -> 128M"
  for (i = 0; i < 300; i++) {
    printf "task t%d\nstack 1G 3K rw- -> %dK\n", i, 4096 + 4 * i
    printf "buffer %dK %d rw-\n", 8192 + 4 * i, 32 * (1 + i % 120)
  }
}' > tasks.map
"$PROGRAM" tasks.map > out
test "$(grep -c '^task ' out)" = 300
test "$(grep -c '^switch ' out)" = 89700
tail -n 1 out | grep -q '^Checked at'

# A million ranges that touch, and so fit in one window.
awk 'BEGIN { print "task t"; for (i = 0; i < 1048576; i++) printf "r %d 24 rw-\n", 24 * i }' > touching.map
"$PROGRAM" touching.map > out
grep -q '^task t: 1 of 8 windows' out

scattered() {
  awk -v count="$1" 'BEGIN {
    print "task t"
    for (i = 0; i < count; i++) {
      start += 32 * (1 + i * 37 % 90)
      size = 32 * (1 + i * 53 % 100)
      printf "r%d %d %d %s\n", i, start, size, i < count / 2 ? "rw-" : "r--"
      start += size
    }
  }' > scattered.map
  code=0
  "$PROGRAM" scattered.map > out || code=$?
  test "$code" = 1
  grep -q '^No plan was found' out
}

# The steps run out long before the padding search could finish.
scattered 100000
grep -q '^No padding was found' out

# Putting the suggested lines in the map gives it a plan.
scattered 1000
awk 'NR == FNR { if ($7 == "#") padded[$9 + 0] = $0; next } { print FNR in padded ? padded[FNR] : $0 }' \
  out scattered.map > padded.map
"$PROGRAM" padded.map > out
tail -n 1 out | grep -q '^Checked at'
