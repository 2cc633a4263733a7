#!/bin/sh
# Runs the built program, $PROGRAM, on maps that are far larger than any firmware's.
set -eu

# 300 tasks, any of which may follow any other.
awk 'BEGIN {
  print "shared\ncode 0 184K r-x -> 128M"
  for (i = 0; i < 300; i++) {
    printf "task t%d\nstack 1G 3K rw- -> %dK\n", i, 4096 + 4 * i
    printf "buffer %dK %d rw-\n", 8192 + 4 * i, 32 * (1 + i % 120)
  }
}' > tasks.map
"$PROGRAM" tasks.map > out
test "$(grep -c '^task ' out)" = 300
test "$(grep -c '^switch ' out)" = 89700
tail -n 1 out | grep -q '^Checked at'

# A plan that's lost long before its end isn't reported as printed.
code=0
"$PROGRAM" tasks.map > /dev/full 2> err || code=$?
test "$code" = 3

# Each of them is entered from anywhere, and gets the registers that it would from each other task.
awk 'BEGIN { for (i = 0; i < 300; i++) print "switch * -> t" i }' | cat tasks.map - > starred.map
awk 'BEGIN {
  for (i = 0; i < 300; i++) for (k = 0; k < 300; k++) if (k != i) print "switch t" k " -> t" i
}' | cat tasks.map - > spelled.map
"$PROGRAM" starred.map > out
test "$(grep -c '^switch ' out)" = 300
"$PROGRAM" spelled.map > spelled.out
test "$(sed '/^switch /,$d' out)" = "$(sed '/^switch /,$d' spelled.out)"

# A million ranges that touch, and so fit in one window.
awk 'BEGIN { print "task t"; for (i = 0; i < 1048576; i++) printf "r %d 24 rw-\n", 24 * i }' > touching.map
"$PROGRAM" touching.map > out
grep -q '^task t: 1 of 8 windows' out

scattered() {
  awk -v count="$1" 'BEGIN {
    print "task t"
    for (i = 0; i < count; i++) {
      start += 32 * (1 + i * 37 % 90)
      size = 32 * (1 + i * 53 % 100)
      printf "r%d %d %d %s\n", i, start, size, i < count / 2 ? "rw-" : "r--"
      start += size
    }
  }' > scattered.map
  code=0
  "$PROGRAM" scattered.map > out || code=$?
  test "$code" = 1
  grep -q '^No plan was found' out
}

# The steps run out long before the padding search could finish.
scattered 100000
grep -q '^No padding was found' out

# Puts the lines that were suggested in the map, which has to give it a plan.
expect_padding_to_help() {
  awk 'NR == FNR { if ($7 == "#") padded[$9 + 0] = $0; next } { print FNR in padded ? padded[FNR] : $0 }' \
    out "$1" > padded.map
  "$PROGRAM" padded.map > out
  tail -n 1 out | grep -q '^Checked at'
}

scattered 1000
expect_padding_to_help scattered.map

# 2,000 tasks that all need padding, which takes each one's memory right up to the next one's.
awk 'BEGIN {
  for (i = 0; i < 2000; i++) printf "task t%d\nbuffer 0 1000 rw- -> %dK\n", i, i
  print "switch t0 -> t1"
}' > ragged.map
code=0
"$PROGRAM" ragged.map > out || code=$?
test "$code" = 1
grep -q '^With 48,000 bytes of padding, every task would fit' out
expect_padding_to_help ragged.map

# Writes a map of this many tasks, each with buffers of these sizes in one pool.
pooled() {
  awk -v count="$1" -v sizes="$2" -v bytes="$3" 'BEGIN {
    print "pool ram 512M " bytes
    buffers = split(sizes, size)
    for (i = 0; i < count; i++) {
      printf "task t%d\n", i
      for (k = 1; k <= buffers; k++) printf "b%d %dM %d rw- in ram\n", k, 1024 + 16 * k, size[k]
    }
    print "switch t0 -> t1"
  }' > pooled.map
  code=0
  "$PROGRAM" pooled.map > out || code=$?
}

# Fifty tasks with four buffers each fill their pool exactly, before and after padding.
pooled 50 '3072 1024 1536 512' 300K
test "$code" = 0
grep -q '^pool ram: 307,200 bytes placed, 0 free' out

pooled 50 '3064 1000 1528 500' 300K
test "$code" = 1
grep -q '^With 2,600 bytes of padding, every task would fit' out
expect_padding_to_help pooled.map

# The bytes would suffice, but each buffer has to begin at a multiple of 256.
pooled 50 '3040 992 1504 480' 299K
test "$code" = 1
grep -q '^pool ram: no placement was found' out

pooled 5000 3072 15000K
test "$code" = 0
test "$(grep -c '^  line ' out)" = 5000

pooled 2000 1000 2000K
grep -q '^With 48,000 bytes of padding, every task would fit' out
expect_padding_to_help pooled.map

# With no room for the last one, the map is placed anew for each task, until the steps run out.
pooled 2000 1000 2047990
test "$code" = 1
grep -q '^With .* every task but .* would fit' out
test "$(grep -c '# line' out)" -lt 1999

# Fifty tasks in a tight pool, where most padded lines are only needed to make room. The limit leaves
# room for a busy machine.
awk 'BEGIN {
  print "pool ram 0x20000000 1812K\nshared\ncode 0 184K r-x -> 128M"
  print "io0 1024M 1K rw-\nio1 1025M 1K rw-"
  for (i = 0; i < 50; i++) {
    print "task t" i
    for (k = 0; k < 4; k++)
      printf "b%d 0x3%d000000 %d rw- in ram\n", k, k, 128 * (1 + (13 * i + 29 * k) % 128)
  }
}' > fifty.map
code=0
timeout 25 "$PROGRAM" fifty.map > out || code=$?
test "$code" = 1
grep -q '^With ' out
test "$(grep '^With ' out | grep -o ' t[0-9]' | wc -l)" -le 5
