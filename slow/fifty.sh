#!/bin/sh
# Times the built program, $PROGRAM, on fifty tasks with four buffers each, in pools from full to
# roomy. Each map has to take under ten seconds, so run it on a quiet machine.
set -eu

# The buffers' sizes vary with `a` and `b`, and the pool has `spare` percent more than they take.
# They lie `apart` bytes from each other, or touch if that's 0.
fifty() {
  awk -v a="$1" -v b="$2" -v apart="$3" -v spare="$4" 'BEGIN {
    print "shared\ncode 0 184K r-x -> 128M\nio0 1024M 1K rw-\nio1 1025M 1K rw-"
    for (i = 0; i < 50; i++) {
      print "task t" i
      start = 805306368
      for (k = 0; k < 4; k++) {
        size = 128 * (1 + (a * i + b * k) % 128)
        printf "b%d %d %d rw- in ram\n", k, start, size
        start += apart ? apart : size
        total += size
      }
    }
    printf "pool ram 0x20000000 %dK\n", total * (100 + spare) / 102400 + 1
  }'
}

status=0
for shape in '13 29 16777216' '7 45 16777216' '31 11 16384' '13 29 0'; do
  for spare in 0 2 4 6 8 10 12 13 14 15 16 18 20 25; do
    code=0
    fifty $shape $spare | timeout 10 "$PROGRAM" > /dev/null || code=$?
    if [ "$code" -gt 1 ]; then
      echo "fifty $shape $spare: exit code $code"
      status=1
    fi
  done
done

exit $status
